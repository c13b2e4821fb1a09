// The track that a shower is played and scrubbed along. A picture lasts for only a twentieth of a
// second, so the track is stretched round each moment. That slows the one clock that all the rings
// share, and makes the moment easy to find by hand.
//
// A position on the track is in milliseconds of watching, and a time is in the shower's own.
import ./schedule { gap, moment_of }

// The clock slows down over this much of the track, and takes as long to speed up again.
const easing = 1500.0
const slowest_rate = 0.04

// How much longer the track is on each side of a moment, for being stretched. That's just what
// the clock loses in `eased` over the easing, or it would jump where the easing ends.
const stretch = (easing * (1.0 - slowest_rate) * 2.0 / 3.0).round().to_int_clamped()

// A picture is plain to see for this much of the track on each side of its moment.
pub const plain_within = 400.0

pub fn position_of(picture: Int) -> Int { moment_of(picture) + (2 * picture + 1) * stretch }

// Where the first drops of a picture are about to land.
pub fn lead_in_to(picture: Int) -> Int { position_of(picture) - position_of(0) }

pub fn length_of(pictures: Int) -> Int { schedule.duration_of(pictures) + 2 * pictures * stretch }

// The picture whose moment is closest.
pub fn picture_near(position: F64, pictures: Int) -> Int {
  claim 0 <= result < max(pictures, 1)

  count = (position - F64(position_of(0))) / F64(gap + 2 * stretch)
  count.round().to_int_clamped(0, max(pictures - 1, 0))
}

// The pictures whose moments are on this part of the track.
pub fn pictures_between(from: F64, to: F64, pictures: Size) -> List<Int> {
  List
    .filled_by(pictures, picture => Int(picture))
    .filter(picture => from <= F64(position_of(picture)) <= to)
}

pub fn time_at(position: F64, pictures: Int) -> F64 {
  picture = picture_near(position, pictures)
  F64(moment_of(picture)) + eased(position - F64(position_of(picture)))
}

// How far the clock is from a moment, this far along the track from it.
fn eased(offset: F64) -> F64 {
  if offset.abs() >= easing { return offset - offset.sign() * F64(stretch) }
  offset * (slowest_rate + (1.0 - slowest_rate) * (offset / easing).powi(2) / 3.0)
}

// The position at which the clock shows a time, found by halving.
pub fn position_at(time: F64, pictures: Int) -> F64 {
  var low = time, high = time + F64(2 * pictures * stretch)
  for _ in 0..30 {
    middle = (low + high) / 2.0
    if time_at(middle, pictures) < time { low = middle } else { high = middle }
  }

  high
}

// The lamp comes up as the clock slows down, from 0 to 1. Rings that are going to line up make
// broken echoes of the picture on their way, which would give it away if they shone.
pub fn lamp_at(position: F64, pictures: Int) -> F64 {
  offset = position - F64(position_of(picture_near(position, pictures)))
  max(1.0 - (offset / easing).powi(2), 0.0)
}

// Where playing gets to after some milliseconds. At the end, the shower starts again.
pub fn advance(position: F64, elapsed: F64, pictures: Int, lingers: Bool) -> F64 {
  next = if lingers {
    position + elapsed
  } else {
    position_at(time_at(position, pictures) + elapsed, pictures)
  }

  if next > F64(length_of(pictures)) { 0.0 } else { next }
}
