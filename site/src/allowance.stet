// The limit on drops. The person's own is saved, and a guest has one apart from that.
import storage
import ./guests
import ./shower { Limit }

// The limit is saved apart from the drawings, so that neither can harm the other.
live slot =
  storage.slot<Limit?>("rain-that-draws-limit", none, on.outside_change: follow_other_tab())

var own_limit = @slot.value

// The limit on the drawings that are shown, if they have one.
pub live limit: Limit? = if guests.current is some(guest) { guest.limit } else { @own_limit }

pub fn set(drops: Limit?) {
  claim @limit == drops

  // One that's set on the sample or a link never touches the person's own.
  claim if old guests.current is not none { @own_limit == old @own_limit }

  if guests.current is none { @own_limit = drops } else { guests.set_limit(drops) }
}

task save_limit {
  restart on @own_limit

  if @own_limit != @slot.value { @slot.set(@own_limit) }
}

fn follow_other_tab() { @own_limit = @slot.value }
