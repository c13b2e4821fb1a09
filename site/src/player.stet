// The shower that's falling, and how far through it we are.
import worker
import ./allowance
import ./own
import ./planner { Plan }
import ./rings
import ./shower { Limit, Shower }
import ./studio
import ./timeline

pub var plan = Plan {}
pub var is_planning = true

pub var position = 0.0

// The pictures that have been seen in the rain.
var seen = List<Int>()

// A picture to hold once the drops have been timed.
var awaited: Int? = none

pub var is_playing = false
pub var lingers = true

pub live pictures = @plan.mark_counts.size
pub live most_drops = @plan.picks.size
pub live rain = Shower(@plan, allowance.limit else @most_drops, studio.sharp)
pub live time = timeline.time_at(@position, @pictures).round().to_int_clamped()
pub live picture = timeline.picture_near(@position, @pictures)
pub live lamp = if @lingers { timeline.lamp_at(@position, @pictures) } else { 1.0 }
pub live on_water = rings.rings_at(@rain.drops, @time)

task plan_shower {
  restart on studio.sketches

  @plan = Plan {}
  @is_planning = true
  @is_playing = false
  @position = 0.0
  @seen = []
  @awaited = none
  sketches = studio.sketches
  if sketches.is_empty() { return }
  planned = await worker.run(() => planner.plan(sketches))
  @plan = planned else planner.plan(sketches)
  @is_planning = false
  if @awaited is some(number) {
    hold(number)
  } else if Window.matches_media("(prefers-reduced-motion: reduce)") {
    hold(studio.cue)
  } else {
    @position = F64(timeline.lead_in_to(studio.cue))
    @is_playing = true
  }
}

task play {
  run while @is_playing

  var last_frame = await Window.next_frame()
  loop {
    now = await Window.next_frame()

    // A hidden tab gets no frames, so a long gap counts as a short one.
    from = @position
    @position = timeline.advance(from, min(now - last_frame, 250.0), @pictures, @lingers)
    see_between(from, @position)
    last_frame = now
  }
}

fn see_between(from: F64, to: F64) {
  passed = timeline.pictures_between(from, to, @pictures)
  @seen.extend(passed.filter(number => not @seen.has(number)))
}

pub fn has_shown(number: Int) -> Bool { @seen.has(number) }

pub fn toggle() { @is_playing = not @is_playing }
pub fn pause() { @is_playing = false }
pub fn set_lingers(is_on: Bool) { @lingers = is_on }

pub fn scrub_to(to: Int) {
  @is_playing = false
  @position = F64(to.clamp(0, timeline.length_of(@pictures)))
  see_between(@position - timeline.plain_within, @position + timeline.plain_within)
}

// Stops the rain at the moment when a picture has formed.
pub fn hold(number: Int) { scrub_to(timeline.position_of(number)) }

// Sets the limit, or lifts it. The nearest picture is held, so that the difference can be seen.
pub fn allow(drops: Limit?) {
  claim allowance.limit == drops

  allowance.set(drops)
  hold(@picture)
}

// In the rain, the drawing's picture is held, so that the difference can be seen.
pub fn keep_sharp(id: Int, is_sharp: Bool) {
  studio.keep_sharp(id, is_sharp)
  if studio.is_sketching { return }
  number = own.lineup.position_of(id) else return
  if @is_planning { @awaited = number } else { hold(number) }
}
