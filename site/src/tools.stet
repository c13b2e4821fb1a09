// The controls for sketching.
import icons { Icon }
import ./studio

pub view Tools() {
  <div class="bar tools">
    <button class="ghost" disabled={studio.ink.is_empty()} on.click={studio.replace_sketch([])}>
      <Icon name={icons.eraser}/>"Clear"
    </button>
    <button
      class="primary end"
      disabled={studio.own.sketches().is_empty()}
      on.click={studio.make_it_rain()}
    >
      <Icon name={icons.cloud_rain}/>"Make it rain"
    </button>
  </div>
}

pub view UndoButtons() {
  <button
    class="icon ghost"
    aria-label="Undo"
    disabled={not studio.history.can_undo()}
    on.click={studio.step_back()}
  >
    <Icon name={icons.undo_2}/>
  </button>
  <button
    class="icon ghost"
    aria-label="Redo"
    disabled={not studio.history.can_redo()}
    on.click={studio.step_forward()}
  >
    <Icon name={icons.redo_2}/>
  </button>
}
