// The controls for sketching.
import browser
import icons { Icon }
import ./figures { Figure }
import ./input
import ./lettering { Refusal }
import ./lines { Lines }
import ./own
import ./studio

pub view Tools() {
  <div class="bar tools">
    <TextField/>
    for figure in Figure.all {
      <button
        class="ghost figure"
        aria-label={figure.label}
        data-tip={figure.label}
        on.click={studio.add_figure(figure)}
      >
        <Lines sketch={figure.sketch()}/>
      </button>
    }
    <button class="ghost" disabled={input.ink.is_empty()} on.click={studio.clear()}>
      <Icon name={icons.eraser}/>"Clear"
    </button>
    <button
      class="primary end"
      data-tip="Time the drops and watch"
      data-tip-keys="R"
      disabled={own.drawn.is_empty() or input.refusal is not none}
      on.click={studio.make_it_rain()}
    >
      <Icon name={icons.cloud_rain}/>"Make it rain"
    </button>
  </div>
}

view TextField() {
  <form class="word" on.submit={studio.make_it_rain()}>
    <input
      aria-label="Word"
      placeholder="Or type a word"
      autocomplete="off"
      spellcheck="false"
      aria-invalid={input.refusal is not none}
      value={input.text}
      on.beforeinput={replace_browser_undo(event.handle)}
      on.input={input.type_text(value)}
    />
    if input.refusal is some(refusal) { <p role="alert">{explain(refusal)}</p> }
  </form>
}

// The browser's menus have an Undo and a Redo too. They know nothing of the texts that the page has
// put in the field, and would garble them.
fn replace_browser_undo(handle: EventHandle) {
  change = browser.event_of(handle)?.as<InputEvent>() else return
  match change.input_type {
    "historyUndo" => studio.step_back()
    "historyRedo" => studio.step_forward()
    else => return
  }

  change.prevent_default()
}

fn explain(refusal: Refusal) -> Text {
  match refusal {
    :long_word =>
      "Only {lettering.line_length} letters fit on a line. Break that word with a space."
    :too_many_lines => "Only {lettering.max_lines} lines fit. Give the rest a drawing of their own."
    :unknown(letter) => "There's no “{letter}” to type, but you can draw it by hand."
  }
}

pub view UndoButtons() {
  <button
    class="icon ghost"
    aria-label="Undo"
    data-tip="Undo"
    disabled={not studio.can_undo}
    on.click={studio.step_back()}
  >
    <Icon name={icons.undo_2}/>
  </button>
  <button
    class="icon ghost"
    aria-label="Redo"
    data-tip="Redo"
    disabled={not studio.can_redo}
    on.click={studio.step_forward()}
  >
    <Icon name={icons.redo_2}/>
  </button>
}
