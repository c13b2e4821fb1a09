// When each picture forms. Times are in milliseconds from the start of the shower.
import ./rings { Drop, speed }

pub const max_pictures = 6

// How wide a ring may be at the moment that it takes part in a picture.
pub const narrowest = 300
pub const widest = 3400

const first_moment = widest / speed + 200

// This is just long enough for one picture's youngest ring to fade before the next picture forms.
pub const gap = (rings.last_radius - narrowest) / speed

pub fn moment_of(picture: Int) -> Int {
  claim result == exact_moment_of(picture)

  first_moment + picture * gap
}

// The same for claims, whose numbers can't overflow.
pub spec fn exact_moment_of(picture: Int) -> Int { first_moment + picture * gap }

// The picture that a drop is timed for, which is the next to form after it lands.
pub fn picture_of(drop: Drop) -> Int { (drop.lands_at - first_moment).floor_div(gap) + 1 }

// The water is still again by this time.
pub fn duration_of(pictures: Int) -> Int {
  // This is the end that `keeps_to_one_picture` speaks of.
  claim result == exact_moment_of(pictures)

  moment_of(pictures)
}

// The drop's ring is on the water at the moment of just one of the pictures, and not when the
// shower begins or ends.
pub spec fn keeps_to_one_picture(drop: Drop, pictures: Int) -> Bool {
  not drop.shows_at(0) and not drop.shows_at(exact_moment_of(pictures)) and any own in 0..pictures {
    every picture in 0..pictures { drop.shows_at(exact_moment_of(picture)) == (picture == own) }
  }
}
