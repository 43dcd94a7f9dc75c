// A break that lands between two floats is pinned to one of them, and the pieces on each side are
// stretched to meet there. Where that would do harm, it's left for its cell to be blended.

import ./image { Image, are_resolved }
import ./interval { Interval }
import ./jump { is_wide, jump_between }
import ./ruler { Landing }

// Pinning would distort a piece that's fewer floats wide than this.
const fewest_floats = 1024.0

// A piece doesn't take on an error from its neighbor that's over this many times its own.
const spill_ratio = 10.0

internal fn pin_breaks(edit images: [Image], whole: Interval) {
  // This is the last float that a jump was pinned to, or that a break landed right on.
  var taken = whole.low
  for i in 1..images.size {
    landing = images[i].ruler.landing(images[i].source.interval.low)
    if landing.below == landing.above {
      taken = landing.nearest
    } else if jump_between(images[i - 1].source, images[i].source) is none {
      pin_join(edit images[i - 1], edit images[i], landing)
    } else if taken < landing.nearest < whole.high and not is_wide(landing.gap(), whole) {
      pin_jump(edit images[..i], edit images[i..], landing)
      taken = landing.nearest
    }
  }
}

// Keeps a jump sharp, as a composition does. Any pieces that share its cell stay on their own side
// of it, but a mark is never pushed out of its place.
fn pin_jump(edit before: [Image], edit after: [Image], landing: Landing) {
  first = before.partition_point(image => image.reach.high <= landing.below)
  end = after.partition_point(image => image.reach.low < landing.above)
  if are_resolved(before[first..]) and are_resolved(after[..end]) {
    for edit image in before[first..] { image.end_at(landing.nearest, 0.0) }
    for edit image in after[..end] { image.start_at(landing.nearest, 0.0) }
  }
}

// The piece that gets the cell stands in for the other on a part of it.
fn pin_join(edit left: Image, edit right: Image, landing: Landing) {
  if is_narrow(left) or is_narrow(right) { return }
  cell = landing.gap()
  goes_left = needs_the_cell(left, right, cell)
    or (landing.nearest == landing.above and not needs_the_cell(right, left, cell))
  (x, onto_left, onto_right) = if goes_left {
    (landing.above, spill(right, cell), 0.0)
  } else {
    (landing.below, 0.0, spill(left, cell))
  }

  if left.has_room_for(onto_left) and right.has_room_for(onto_right) {
    left.end_at(x, onto_left)
    right.start_at(x, onto_right)
  }
}

fn is_narrow(image: Image) -> Bool { image.reach.width() < fewest_floats * image.reach.grain() }

// Says whether `other` can't stand in for `image`, even for half a float.
fn needs_the_cell(image: Image, other: Image, cell: F64) -> Bool {
  if not other.source.is_resolved { return false }
  not image.source.is_resolved
    or (image.source.is_in_doubt and image.source.error > other.source.error)
    or spill(image, cell) > spill_ratio * (other.source.error + other.drift)
}

// Returns how far the true function may move in the cell at an end of `image`.
fn spill(image: Image, cell: F64) -> F64 {
  if not image.source.is_resolved { return 0.0 }
  image.drift + image.source.error_over(cell / image.reach.width())
}
