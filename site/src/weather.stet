// The controls for how hard it rains, and the figures that say what that achieves.
import ./allowance
import ./player

pub view Weather() {
  live percent = player.rain.percent_drawn()
  live falling = player.rain.drops.size

  <section class="weather" aria-label="The shower">
    <div class="heading">
      <h2>"Drops allowed"</h2>
      <span class="allowed">
        if allowance.limit is none { "All" } else { {player.rain.allowed.with_commas()} }
      </span>
    </div>
    <input
      type="range"
      aria-label="Drops allowed"
      min="1"
      max={max(player.most_drops, 1)}
      disabled={player.most_drops == 0}
      value={@falling}
      on.input={player.allow(value)}
    />
    // The note shares this row, so that the controls stay put when it comes or goes.
    <div class="lifting">
      <label>
        // While no drops fall, as during planning, there's no number to make a limit of.
        <input
          type="checkbox"
          role="switch"
          disabled={allowance.limit is none and @falling == 0}
          checked={allowance.limit is none}
          on.change={player.allow(if checked { none } else { @falling })}
        />
        "No limit"
      </label>
      if not player.is_planning and @falling < player.rain.allowed {
        <p>"Only {@falling.with_noun("drop", "drops")} needed"</p>
      } else if player.rain.allowed < player.rain.sharp_need {
        <p>"Sharp needs {player.rain.sharp_need.with_noun("drop", "drops")}"</p>
      }
    </div>
    <dl>
      <div><dt>"drops fall"</dt><dd>{@falling.with_commas()}</dd></div>
      if @percent is some(percent) { <div><dt>"of line drawn"</dt><dd>"{percent}%"</dd></div> }
      <div><dt>"rings deep"</dt><dd>{player.rain.overall().depth().to_fixed(1)}</dd></div>
    </dl>
    if @percent is none {
      <p>"There's too much line to measure. Simpler drawings come out better."</p>
    }
    <label>
      <input
        type="checkbox"
        role="switch"
        checked={player.lingers}
        on.change={player.set_lingers(checked)}
      />
      "Slow and light each picture"
    </label>
  </section>
}
