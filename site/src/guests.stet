// The sample, and a link's drawings. These are shown in place of the person's own, until they start
// to draw.
import ./figures { Figure }
import ./lettering
import ./own
import ./packing
import ./pond { Sketch }
import ./shower { Limit }

const sample: List<Sketch> = [
  Figure.umbrella.sketch(), lettering.write("rain"), Figure.fish.sketch(),
]

// A limit that's set on a guest goes when the guest does.
pub data Guest { sketches: List<Sketch>, is_link: Bool, limit: Limit? = none }

pub var current = opening_guest()
pub live is_on_link = @current is some(guest) and guest.is_link

// The sample plays only for someone who has no drawings.
fn opening_guest() -> Guest? {
  if own.drawn.is_empty() { Guest { sketches: sample, is_link: false } } else { none }
}

pub fn welcome(sketches: List<Sketch>) {
  proved require packing.fits_a_link(sketches)

  @current = Guest { sketches, is_link: true }
}

// Puts back what the page opens with when there's no link. A sample that stays keeps its limit.
pub fn leave_link() {
  if @current is some(guest) and (guest.is_link or not own.drawn.is_empty()) {
    @current = opening_guest()
  }
}

// Goes back to the person's own drawings.
pub fn dismiss() { @current = none }

pub fn set_limit(drops: Limit?) {
  if edit @current is some(guest) { guest.limit = drops }
}
