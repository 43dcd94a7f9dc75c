// One function after another. The result is captured afresh, by sampling the two series and never
// an original. routing.stet first works out which piece of the outer function each part feeds.

part of smooth

// Returns the function x => self(inner(x)), from at most `budget` samples of the two series. It
// fails if a resolved piece of `inner` leaves this function's interval by more than its error.
pub fn Function.after(
  self,
  inner: Function,
  budget: Size = default_composing_budget,
  tolerance: Tolerance = default_tolerance,
) -> Function fails Problem {
  claim call.calls.size <= budget
  claim before Draft.fit(_, used, _) { used == tolerance }
  claim if succeeds { result.comes_from(inner) }

  // The result is unresolved wherever the route is, and that's everywhere that an unresolved piece
  // of this function is sampled or reached.
  claim if succeeds { result.comes_from(@route(inner, budget)) }
  claim before Function.sample_after(_, _, fed, _, x) {
    if @route(inner, budget) returns routed {
      fed.is_resolved or not routed.piece_at(x).is_resolved
    }
  }

  // It has no other marks but those that its own samples earned.
  claim if succeeds {
    last refine returned sampled
      and last cover(_, _, doubted) returned covered
      and are_cut_from(covered, sampled)
      and (identical(covered, sampled) or not doubted.is_empty())
      and result.adopts(covered, @route(inner, budget))
  }

  claim if succeeds and @is_resolved() and inner.is_resolved() {
    @route(inner, budget).is_resolved()
  }

  // The mean says which piece each part feeds, since any one value could be right at a break.
  routed = @route(inner, budget)
  means = routed.pieces.map(feed => feed.series.mean())
  outlines = @pieces.map(fed => Outline(fed))

  // The turns can far outnumber the budget, and then there's no need to find them all.
  var turns = List<F64>()
  for i, part in routed.pieces {
    if part.is_resolved and turns.size <= budget {
      turns.append(outlines[@index_nearest(means[i])].turns_after(part))
    }
  }

  turns.sort()
  job = Job {
    whole: inner.interval,
    parts: routed.intervals(),
    tolerance,
    landmarks: turns,
    guesses: routed.guesses(),
  }

  var sampler = Sampler.fresh(inner.interval, budget)
  sampled = refine(job, edit sampler, x => {
    at = routed.index_at(x)
    source = inner.piece_at(x)
    is_resolved = routed.pieces[at].is_resolved
    fed = @piece_nearest(if is_resolved { means[at] } else { source.at(x) })
    sample = @sample_after(outlines, fed, source, x)
    if is_resolved { sample } else { sample.tamed() }
  })

  doubts = doubts_about(jumps_in(@pieces), inner.pieces, inner.interval)
  composed = routed.lend_marks(cover(sampled, inner.interval, doubts))
  proof marks_pass_through(inner.pieces, routed.pieces, composed.pieces, inner.interval)
  composed
}

// Samples fed(source(x)). The error may have put source(x) just outside `fed`, and beyond a jump.
fn Function.sample_after(self, outlines: [Outline], fed: Piece, source: Piece, x: F64) -> Sample {
  found = source.at(x)
  y = found.clamp(fed.interval.low, fed.interval.high)

  // The true value may be anywhere within the error. Going piece by piece leaves out the jumps.
  (low, high) = (min(found - source.error, y), max(found + source.error, y))
  var error = 0.0, own_spread = 0.0
  for near in outlines[@index_nearest(low)..@index_nearest(high) + 1] {
    if near.piece.interval == fed.interval {
      own_spread = near.spread_between(low, high)
      error += own_spread + fed.error
    } else if near.piece.is_resolved {
      error += near.spread_between(low, high) + near.error_between(low, high)
    }
  }

  Sample {
    x,
    value: fed.at(y),
    error,
    jitter: own_spread * source.share_of_rounding() + fed.rounding(),
    scale: fed.series.bound(),
  }
}
