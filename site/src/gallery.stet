// The list of the drawings in the shower.
import icons { Icon }
import extra/sortable { Sortable }
import ./guests
import ./lettering
import ./lines { Lines }
import ./lineup { DrawingWithId }
import ./own
import ./piece
import ./player
import ./pond { Sketch }
import ./schedule { max_pictures }
import ./studio

pub view Gallery() {
  <section class="gallery">
    if guests.current is some(guest) { <Guest sketches={guest.sketches}/> } else { <Own/> }
  </section>
}

// This stands in for a preview until the rain has drawn it, so as not to spoil the surprise.
const question_mark: Sketch = lettering.write("?")

view Guest(sketches: List<Sketch>) {
  <h2>"Hidden in this shower"</h2>
  <ul>
    for position, sketch in sketches key position {
      <li>
        <div class="drawing" class.current={player.picture == position}>
          <Preview
            position={position}
            sketch={if player.has_shown(position) { sketch } else { question_mark }}
            on.choose={player.hold(position)}
          />
        </div>
      </li>
    }
  </ul>
  <button class="primary" on.click={guests.dismiss()}>
    <Icon name={icons.pencil}/>
    if own.drawn.is_empty() { "Draw your own" } else { "Back to your drawings" }
  </button>
}

view Own() {
  <div class="heading">
    <h2>"Your drawings"</h2>
    <span class="muted">"{own.lineup.drawings.size} of {max_pictures}"</span>
  </div>
  <Sortable
    items={own.lineup.drawings}
    id={drawing => drawing.id}
    name={drawing => "drawing {(own.lineup.position_of(drawing.id) else 0) + 1}"}
    label="Your drawings"
    on.move={studio.move(value.id, value.to.index)}
  >
    view row(drawing) { <OwnDrawing drawing={drawing}/> }
  </Sortable>
  <button
    data-tip="Or just draw on the rain"
    data-tip-keys="N"
    disabled={own.lineup.is_full() or own.lineup.has_blank()}
    on.click={studio.add()}
  >
    <Icon name={icons.plus}/>"Add a drawing"
  </button>
}

view OwnDrawing(drawing: DrawingWithId) {
  position = own.lineup.position_of(drawing.id) else return

  <div class="drawing" class.current={(own.lineup.open else player.picture) == position}>
    <Preview
      position={position}
      sketch={piece.lines_of(drawing.pieces)}
      on.choose={
        if studio.is_sketching { studio.reopen(drawing.id) } else { player.hold(position) }
      }
    />
    <button
      class="icon ghost small"
      aria-label="Edit drawing {position + 1}"
      data-tip="Edit"
      on.click={studio.reopen(drawing.id)}
    >
      <Icon name={icons.pencil}/>
    </button>
    <button
      class="icon ghost small"
      aria-label="Remove drawing {position + 1}"
      data-tip="Remove"
      on.click={studio.remove(drawing.id)}
    >
      <Icon name={icons.x}/>
    </button>
    <label class="sharp">
      <input
        type="checkbox"
        role="switch"
        aria-label="Keep sharp, drawing {position + 1}"
        checked={drawing.is_sharp}
        on.change={player.keep_sharp(drawing.id, checked)}
      />
      "Keep sharp"
    </label>
  </div>
}

view Preview(position: Int, sketch: Sketch, on.choose) {
  <button class="plain preview" aria-label="Show drawing {position + 1}" on.click={on.choose()}>
    <Lines sketch={sketch}/>
    <span class="share">
      if player.rain.pictures.get(position) is some(coverage) {
        {coverage.drops.with_noun("drop", "drops")}
      }
    </span>
  </button>
}
