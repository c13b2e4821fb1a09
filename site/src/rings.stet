// Drops, and the rings that spread from them. A drop has only a place and a time, so there's no way
// to give one ring a speed of its own.
import ./pond { Point }

// How many units every ring's radius grows in a millisecond.
pub const speed = 1

// A ring has faded to nothing by the time that it's this wide.
pub const last_radius = 4200

pub type Radius = Int where 0 <= it < last_radius

pub data Drop { place: Point, lands_at: Int }
pub data Ring { center: Point, radius: Radius }

pub spec fn Drop.shows_at(self, time: Int) -> Bool { 0 <= (time - @lands_at) * speed < last_radius }

// This is none before the drop lands, and after its ring has faded.
pub fn Drop.ring_at(self, time: Int) -> Ring? {
  claim (result is not none) == @shows_at(time)
  claim if result is some(ring) {
    ring.center == @place and ring.radius == (time - @lands_at) * speed
  }

  radius = (time - @lands_at) * speed
  if 0 <= radius < last_radius { Ring { center: @place, radius } } else { none }
}

// The drop that makes this ring at this time.
pub fn Ring.drop_for(self, time: Int) -> Drop {
  claim result.ring_at(time) == self

  Drop { place: @center, lands_at: time - @radius / speed }
}

// Every ring that's on the water at a time.
pub fn rings_at(drops: [Drop], time: Int) -> List<Ring> {
  // There's one for each drop that shows, and no other. Two for one drop would pile up and shine.
  claim result.map(ring => (ring.center, Int(ring.radius)))
    == drops
      .filter(drop => drop.shows_at(time))
      .map(drop => (drop.place, (time - drop.lands_at) * speed))

  drops.filter_map(drop => drop.ring_at(time))
}

// Between any two times, any two rings grow by the same amount, and stay where they are.
pub proof fn share_one_speed(a: Drop, b: Drop, early: Int, late: Int) {
  claim if (a.ring_at(early), a.ring_at(late), b.ring_at(early), b.ring_at(late))
      is (some(a_early), some(a_late), some(b_early), some(b_late)) {
    a_late.radius - a_early.radius == b_late.radius - b_early.radius
      and a_late.center == a_early.center
  }
}

test "a ring starts when its drop lands, and spreads until it has faded" {
  place = Point { x: 30, y: 40 }
  drop = Drop { place, lands_at: 500 }
  expect drop.ring_at(499) is none
  expect drop.ring_at(500) == Ring { center: place, radius: 0 }
  expect drop.ring_at(4699) == Ring { center: place, radius: 4199 }
  expect drop.ring_at(4700) is none
}
