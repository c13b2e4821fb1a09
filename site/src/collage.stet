// The pieces of one drawing, and what can be done to those that are selected.
import ./lettering { Words }
import ./piece { Box, Piece, fine, water, water_height, water_width }
import ./pond { Sketch }

pub const smaller = fine * 4 / 5
pub const larger = fine * 5 / 4

// How far an arrow key moves the selection, in the pond's units.
pub const nudge = pond.height / 100

// Anything less would blur in the rain.
const least_letter_height = water_height / 10
const least_side = water_height / 5

// `selected` has positions in `pieces`, in the order that they were selected.
pub data Collage { pieces: List<Piece>, selected: Set<Int> }

// The place in a frame that stays put as it's resized, in halves of its width and its height.
pub type Halves = Int where 0 <= it <= 2
pub data Anchor { across: Halves, down: Halves }

pub const center = Anchor { across: 1, down: 1 }

// The least box round the selection.
pub fn Collage.frame(self) -> Box? {
  claim (result is none) == every i in 0..@pieces.size { not @selected.has(i) }
  claim if result is some(frame) { water.holds(frame) and @is_within(frame) }

  var frame: Box? = none
  for i, it in @pieces {
    if @selected.has(i) { frame = (frame else it.box()).joined(it.box()) }
  }

  frame
}

spec fn Collage.is_within(self, frame: Box) -> Bool {
  every i, it in @pieces {
    if @selected.has(i) { frame.holds(it.box()) }
  }
}

// Only the selected pieces differ, and each of them is still the same strokes and text.
pub spec fn Collage.only_rearranges(self, before: Collage) -> Bool {
  @selected == before.selected
    and @pieces.size == before.pieces.size
    and every i, it in before.pieces {
      if before.selected.has(i) { @pieces[i].shape == it.shape } else { @pieces[i] == it }
    }
}

// Each selected piece, and each distance between two of them, has been scaled by this one factor.
spec fn Collage.is_scaled_from(self, before: Collage, factor: Int) -> Bool {
  require @pieces.size == before.pieces.size

  every i, a in before.pieces {
    every j, b in before.pieces {
      if before.selected.has(i) and before.selected.has(j) {
        @pieces[i].scale == a.scale * factor / fine
          and ((@pieces[i].left - @pieces[j].left) * fine - (a.left - b.left) * factor).abs() < fine
          and ((@pieces[i].top - @pieces[j].top) * fine - (a.top - b.top) * factor).abs() < fine
      }
    }
  }
}

// Moves the selection by whole units, or as many of them as there's room for.
pub fn Collage.move(edit self, across: Int, down: Int) {
  claim @only_rearranges(old self) and @is_scaled_from(old self, fine)

  // It goes all the way if there's room.
  claim if old @frame() is some(frame) {
    every i, it in old @pieces {
      if @selected.has(i) {
        (if -frame.left <= across * fine <= water_width - frame.right {
          @pieces[i].left == it.left + across * fine
        })
          and (if -frame.top <= down * fine <= water_height - frame.bottom {
            @pieces[i].top == it.top + down * fine
          })
      }
    }
  }

  frame = @frame() else return
  left = frame.left + fine * across.clamp(-frame.left / fine, (water_width - frame.right) / fine)
  top = frame.top + fine * down.clamp(-frame.top / fine, (water_height - frame.bottom) / fine)
  @carry(frame, left, top, fine)
}

// Scales the selection, as far as its limits allow. An edge that it meets pushes it inward.
pub fn Collage.resize(edit self, wanted: Int, anchor: Anchor) {
  claim @only_rearranges(old self)
  claim if old @frame() is some(frame) {
    @is_scaled_from(old self, (old self).allowed(wanted, frame))
  }

  frame = @frame() else return
  factor = @allowed(wanted, frame)
  (width, height) = (frame.width() * factor / fine, frame.height() * factor / fine)
  left = frame.left + (frame.width() - width) * anchor.across / 2
  top = frame.top + (frame.height() - height) * anchor.down / 2
  @carry(frame, left.clamp(0, water_width - width), top.clamp(0, water_height - height), factor)
}

// The nearest factor to the one that's wanted, within the selection's limits.
fn Collage.allowed(self, wanted: Int, frame: Box) -> Int {
  proved require water.holds(frame)
  claim result >= 0 and min(wanted, fine) <= result <= max(wanted, fine)
  claim frame.width() * result <= water_width * fine
    and frame.height() * result <= water_height * fine
  claim @stays_legible(frame, result)

  factor = wanted.clamp(@least_factor(frame), most_factor(frame))

  // Rounding leaves a selection a hair from its limit, and closing that gap wouldn't show.
  if (factor - fine).abs() * frame.longer_side() < fine * fine { fine } else { factor }
}

// Nothing shrinks past its least size, or at all if it's already smaller.
spec fn Collage.stays_legible(self, frame: Box, factor: Int) -> Bool {
  frame.longer_side() * factor >= min(frame.longer_side(), 2000 * fine) * fine
    and every i, it in @pieces {
      if @selected.has(i) and it.shape.words is some(words) {
        words.letter_height * it.scale * factor
          >= min(words.letter_height * it.scale, 1000 * fine) * fine
      }
    }
}

fn Collage.least_factor(self, frame: Box) -> Int {
  var least = factor_down_to(least_side, frame.longer_side())
  for i, it in @pieces {
    if @selected.has(i) and it.shape.words is some(words) {
      least = max(least, factor_down_to(least_letter_height, words.letter_height * it.scale))
    }
  }

  least
}

// What's already smaller doesn't shrink.
fn factor_down_to(least: Int, size: Int) -> Int {
  if size <= least { fine } else { (least * fine).ceil_div(size) }
}

// The factor that makes the frame span the water. A side of no length sets no limit.
fn most_factor(frame: Box) -> Int {
  min(water_width * fine / max(frame.width(), 1), water_height * fine / max(frame.height(), 1))
}

fn Collage.carry(edit self, frame: Box, left: Int, top: Int, factor: Int) {
  proved require @is_within(frame) and factor >= 0
  proved require 0 <= left and left + frame.width() * factor / fine <= water_width
  proved require 0 <= top and top + frame.height() * factor / fine <= water_height
  claim @only_rearranges(old self)
  claim every i, it in old @pieces {
    if @selected.has(i) { @pieces[i].is_carried_from(it, frame, left, top, factor) }
  }

  for i in 0..@pieces.size {
    if @selected.has(i) { @pieces[i] = @pieces[i].carried(frame, left, top, factor) }
  }
}

pub fn Collage.select_within(edit self, box: Box) {
  claim @pieces == old @pieces
  claim every i, it in @pieces { @selected.has(i) == box.holds(it.box()) }

  @selected.clear()
  for i, it in @pieces {
    if box.holds(it.box()) { @selected.add(i) }
  }
}

// How the keyboard changes the selection. `skip` swaps the piece that was selected last for the
// next, so with `more` it can reach any set of pieces.
pub type Choice = next | previous | more | skip | everything | nothing

pub fn Collage.choose(edit self, choice: Choice) {
  claim @pieces == old @pieces

  count = @pieces.size
  if count == 0 { return }
  last = @selected.keys().last()
  onward = List.filled_by(count, i => ((last else -1) + 1 + i).floor_mod(count))
  match choice {
    :next => @selected = Set.of([onward[0]])
    :previous => @selected = Set.of([((last else 0) - 1).floor_mod(count)])
    :more | :skip => if onward.first_where(i => not @selected.has(i)) is some(found) {
      if choice == :skip and last is some(skipped) { @selected.swap_remove(skipped) }
      @selected.add(found)
    }
    :everything => @select_within(water)
    :nothing => @selected.clear()
  }
}

pub fn Collage.selection(self) -> List<Piece> { @selected.map(i => @pieces[i]) }

pub fn Collage.delete(edit self) {
  claim every i, it in old @pieces { (old @selected).has(i) or @pieces.has(it) }

  var kept = List<Piece>()
  for i, it in @pieces {
    if not @selected.has(i) { kept.push(it) }
  }

  self = Collage { pieces: kept, selected: Set() }
}

// The new piece is selected, alone.
pub fn Collage.add(edit self, take added: Piece) {
  claim @pieces == old @pieces + [added]

  @selected = Set.of([Int(@pieces.size)])
  @pieces.push(added)
}

// The position and the words of the text that's selected alone, if one is.
pub fn Collage.lone_text(self) -> (Int, Words)? {
  if @selected.size != 1 { return none }
  position = @selected.key_at(0)
  (position, try @pieces[position].shape.words)
}

// Retypes or removes the text that's selected alone, or else adds a new one.
pub fn Collage.type_text(edit self, words: Words, strokes: Sketch) {
  // Typing harms no piece but a text that's selected alone.
  claim every i, it in old @pieces {
    @pieces.has(it)
      or (old @selected.size == 1 and (old @selected).has(i) and it.shape.words is not none)
  }

  (position, known) = @lone_text() else {
    if not strokes.is_empty() { @add(Piece.of(strokes, words)) }
    return
  }

  if strokes.is_empty() { return @delete() }
  if words.text == known.text { return }
  scale = known.letter_height * @pieces[position].scale / words.letter_height
  @pieces[position] = Piece.of(strokes, words).fitted(@pieces[position].box(), scale)
}
