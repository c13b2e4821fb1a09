// The controls for playing the shower and scrubbing through it.
import icons { Icon }
import ./player
import ./schedule
import ./timeline

pub view Transport() {
  live length = timeline.length_of(player.pictures)
  live reading = describe(player.time - schedule.moment_of(player.picture))

  <div class="bar transport">
    <button
      class="icon play"
      aria-label={if player.is_playing { "Pause" } else { "Play" }}
      data-tip="Play or pause"
      data-tip-keys="P"
      on.click={player.toggle()}
    >
      <Icon name={if player.is_playing { icons.pause } else { icons.play }}/>
    </button>
    <div class="track">
      <div class="moments">
        for picture in 0..player.pictures {
          <button
            class="plain"
            aria-label="Hold picture {picture + 1}"
            style.left="{100.0 * F64(timeline.position_of(picture)) / F64(@length)}%"
            on.click={player.hold(picture)}
          >
            {picture + 1}
          </button>
        }
      </div>
      <input
        type="range"
        aria-label="Time"
        aria-valuetext={@reading}
        min="0"
        max={@length}
        step="20"
        value={player.position.to_int_clamped()}
        on.pointerdown={player.pause()}
        on.input={player.scrub_to(value)}
      />
    </div>
    <p class="reading">
      if player.is_planning { "Timing drops…" } else { {@reading} }
    </p>
  </div>
}

// Says how far the clock is from the nearest moment, given in milliseconds.
fn describe(offset: Int) -> Text {
  seconds = (F64(offset.abs()) / 1000.0).to_fixed(2)
  if seconds == "0.00" { return "Lined up" }
  if offset < 0 { "{seconds} s before" } else { "{seconds} s after" }
}
