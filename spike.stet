// Keeps a spike that any sample has seen, whichever step took that sample.
//
// A piece is only accepted if it misses no sample in the archive. One that it does miss becomes a
// witness of its draft, which is then fitted again. Later samples can still land on an accepted
// piece, so `refine` asks it once more at the end.

import ./archive { Archive }
import ./draft { Draft, Tolerance }
import ./piece { Piece }
import ./problem { Problem }
import ./sample { Sample }

// The samples that crowd around a corner or a pole can be a little further off than the error, by
// rounding alone. Up to this many times the error is put down to that, if it's also within this
// many times the rounding, or this share of the function's size.
const stray_errors = 4.0
const stray_roundings = 16.0
const stray_share = 1e-12

// A resolved piece. A sample that's further from it than `least_spike` has seen a spike.
internal type Accepted { internal readonly piece: Piece, least_spike: F64 }

internal type Verdict = accepted(Accepted) | unresolved(Piece)

internal spec fn Verdict.piece(self) -> Piece {
  match self {
    :accepted(accepted) => accepted.piece
    :unresolved(piece) => piece
  }
}

// Fits a draft, with a witness for any spike that a sample has seen. The other samples are left
// out, or carrying on wouldn't give the same error as a fresh capture.
internal fn fit_with_spikes(
  edit draft: Draft,
  tolerance: Tolerance,
  overall_size: F64,
  archive: Archive,
) -> Verdict fails Problem {
  claim identical(draft.interval, old draft.interval)
  claim if succeeds { identical(result.piece().interval, draft.interval) }
  claim if succeeds {
    last Draft.fit returned made and identical(made, result.piece())
  }

  claim if succeeds { result.piece().is_resolved == (result is :accepted(_)) }

  // Each witness at least doubles the error, so it soon covers the rest or the fit is unresolved.
  loop {
    fit = draft.fit(tolerance, overall_size)
    if not fit.is_resolved { return :unresolved(fit) }
    accepted = Accepted { least_spike: least_spike(draft, fit, overall_size), piece: fit }
    spike = accepted.missed_spike(archive) else return :accepted(accepted)

    // Only its value counts, and not the error that it inherited.
    draft.add_witness(Sample { x: spike.x, value: spike.value })
  }
}

fn least_spike(draft: Draft, fit: Piece, overall_size: F64) -> F64 {
  size = max(draft.own_size(), overall_size)
  rounding = max(stray_roundings * draft.rounding(), stray_share * size)
  max(fit.error, min(stray_errors * fit.error, rounding))
}

// Returns a sample that has seen a spike. It's the oldest one, so that later samples don't change
// the steps that carrying on takes.
internal fn Accepted.missed_spike(self, archive: Archive) -> Sample? {
  inside = archive.positions_inside(@piece.interval)
  var missed = List<Size>()
  for i, value in @piece.at_each(inside.map(position => archive.samples[position].x)) {
    if @is_spike(archive.samples[inside[i]], value) { missed.push(inside[i]) }
  }

  archive.samples[try missed.min()]
}

// Says whether a sample is a spike, where the piece has this `value`.
fn Accepted.is_spike(self, sample: Sample, value: F64) -> Bool {
  miss = (value - sample.value).abs()

  // Within its error of a jump, rounding may put a series on either side from one float to the
  // next.
  is_across = sample.jump > @least_spike and miss.is_near(sample.jump, @least_spike)
  sample.value.is_finite() and miss > @least_spike and not is_across
}
