// When each picture forms. Times are in milliseconds from the start of the shower.
import ./rings { Ring, speed }

pub const max_pictures = 6

// How wide a ring may be at the moment that it takes part in a picture.
pub const narrowest = 300
pub const widest = 3400

const first_moment = widest / speed + 200

// This is just long enough for one picture's youngest ring to fade before the next picture forms.
pub const gap = (rings.last_radius - narrowest) / speed

pub fn moment_of(picture: Int) -> Int { first_moment + picture * gap }

// The water is still again by this time.
pub fn duration_of(pictures: Int) -> Int { moment_of(pictures) }

// A ring that's timed for one picture never spoils another, and the shower begins and ends with
// still water.
pub proof fn keeps_to_its_picture(ring: Ring, own: Int, other: Int, pictures: Int) {
  require narrowest <= ring.radius <= widest
  require 0 <= own < pictures <= max_pictures, 0 <= other < pictures

  spec drop = ring.drop_for(moment_of(own))
  claim drop.ring_at(moment_of(other)) == if other == own { some(ring) } else { none }
  claim drop.ring_at(0) is none and drop.ring_at(duration_of(pictures)) is none
}
