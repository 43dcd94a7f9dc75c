// A break that lands between two floats is pinned to one of them, and the pieces on each side are
// stretched to meet there. Where that would do harm, it's left for its cell to be blended.

import ./allowance { Allowance }
import ./image { Image, are_resolved }
import ./interval { Interval }
import ./jump { is_wide, jump_between }
import ./ruler { Landing, Ruler, narrow_landing_floats }

// A piece doesn't take on an error from its neighbor that's over this many times its own.
const spill_ratio = 10.0

// The break at the low end of image number `at`.
data Seam { at: Size, landing: Landing }

internal fn pin_breaks(edit images: [Image], ruler: Ruler, allowance: Allowance) {
  claim have_the_same_sources(images, old images)

  var jumps = List<Seam>()
  for at in 1..images.size {
    landing = ruler.landing(images[at].source.interval.low)
    if jump_between(images[at - 1].source, images[at].source) is not none {
      jumps.push(Seam { at, landing })
    } else if landing.gap() > 0.0 {
      pin_join(edit images[at - 1], edit images[at], landing, allowance)
    }
  }

  edges = [ruler.to.low] + jumps.map(jump => jump.landing.nearest) + [ruler.to.high]
  for i, jump in jumps {
    // Pinning the sides of a narrow pulse would change its area, with no error to show for it.
    clearance = min(edges[i + 1] - edges[i], edges[i + 2] - edges[i + 1])
    gap = jump.landing.gap()
    if 0.0 < narrow_landing_floats * gap <= clearance and not is_wide(gap, ruler.to) {
      pin_jump(edit images[..jump.at], edit images[jump.at..], jump.landing, allowance)
    }
  }
}

// Keeps a jump sharp, as a composition does. Any pieces that share its cell stay on their own side
// of it, but a mark is never pushed out of its place.
fn pin_jump(edit before: [Image], edit after: [Image], landing: Landing, allowance: Allowance) {
  claim have_the_same_sources(before, old before) and have_the_same_sources(after, old after)

  first = before.partition_point(image => image.reach.high <= landing.below)
  end = after.partition_point(image => image.reach.low < landing.above)
  heights = before[first..].map(height_of) + after[..end].map(height_of)
  if heights.any(height => allowance.is_exceeded(height, landing.gap())) { return }
  if are_resolved(before[first..]) and are_resolved(after[..end]) {
    for edit image in before[first..] { image.end_at(landing.nearest, 0.0) }
    for edit image in after[..end] { image.start_at(landing.nearest, 0.0) }
  }
}

// The piece that gets the cell stands in for the other on a part of it.
fn pin_join(edit left: Image, edit right: Image, landing: Landing, allowance: Allowance) {
  if is_narrow(left) or is_narrow(right) { return }
  cell = landing.gap()

  // With no jump to keep sharp, a blended cell keeps a peak's area far better than stretching does.
  if allowance.is_exceeded_by_a_flank(max(height_of(left), height_of(right)), cell) { return }
  goes_left = needs_the_cell(left, right, cell)
    or (landing.nearest == landing.above and not needs_the_cell(right, left, cell))
  (x, onto_left, onto_right) = if goes_left {
    (landing.above, spill(right, cell), 0.0)
  } else {
    (landing.below, 0.0, spill(left, cell))
  }

  if left.has_room_for(onto_left) and right.has_room_for(onto_right) {
    left.end_at(x, onto_left)
    right.start_at(x, onto_right)
  }
}

fn is_narrow(image: Image) -> Bool {
  image.reach.width() < narrow_landing_floats * image.reach.grain()
}

// Stretching a piece by one cell adds this much area for each unit of the cell's width.
fn height_of(image: Image) -> F64 {
  if image.source.is_resolved { image.source.series.mean().abs() } else { 0.0 }
}

// Says whether `other` can't stand in for `image`, even for half a float.
fn needs_the_cell(image: Image, other: Image, cell: F64) -> Bool {
  if not other.source.is_resolved { return false }
  not image.source.is_resolved
    or (image.source.is_in_doubt and image.source.error > other.source.error)
    or spill(image, cell) > spill_ratio * (other.source.error + other.drift)
}

// Returns how far the true function may move in the cell at an end of `image`.
fn spill(image: Image, cell: F64) -> F64 {
  if not image.source.is_resolved { return 0.0 }
  image.drift + image.source.error_over(cell / image.reach.width())
}

spec fn have_the_same_sources(images: [Image], others: [Image]) -> Bool {
  images.size == others.size
    and every i, image in images { identical(image.source, others[i].source) }
}
