// The controls for how hard it rains, and the figures that say what that achieves.
import ./player

pub view Weather() {
  live coverage = player.rain.overall()

  <section class="weather" aria-label="The shower">
    <div class="heading">
      <h2>"Drops allowed"</h2>
      <span class="allowed">{player.rain.allowed.with_commas()}</span>
    </div>
    <input
      type="range"
      aria-label="Drops allowed"
      min="1"
      max={max(player.most_drops, 1)}
      disabled={player.most_drops == 0}
      value={player.rain.allowed}
      on.input={player.allow(value)}
    />
    <dl>
      <div><dt>"drops fall"</dt><dd>{player.rain.drops.size.with_commas()}</dd></div>
      <div><dt>"of line drawn"</dt><dd>"{@coverage.percent()}%"</dd></div>
      <div><dt>"rings deep"</dt><dd>{@coverage.depth().to_fixed(1)}</dd></div>
    </dl>
    <label>
      <input
        type="checkbox"
        role="switch"
        checked={player.lingers}
        on.change={player.set_lingers(checked)}
      />
      "Slow and light each picture"
    </label>
  </section>
}
