// The water.
import browser
import ./painter

pub view Puddle() {
  <div class="puddle">
    <canvas
      role="img"
      aria-label="The puddle"
      on.mount={await painter.keep_painted(element)}
    ></canvas>
  </div>
}
