// Rain That Draws: sketch on a puddle, and watch a shower's rings line up into the picture.
import site
import widgets/toasts { ToastList }
import widgets/tooltips { Tooltips }

// Tasks run in the order of these imports. This one is first so that another tab's drawings are
// joined in before the rain is planned.
import ./syncing
import ./arranging { ArrangeTools }
import ./gallery { Gallery }
import ./keys
import ./painter { BrowserStopwatch, Stopwatch }
import ./puddle { Puddle }
import ./sharing { BrowserCopier, Copier, ShareButton }
import ./studio
import ./tools { Tools, UndoButtons }
import ./transport { Transport }
import ./unsaved { Unsaved }
import ./weather { Weather }

const config = site.Config { base: "./", wasm: ["site/src/water"] }

with Copier = BrowserCopier {}, Stopwatch = BrowserStopwatch {}

view Page() {
  <div class="page dark" on.keydown={keys.press(event)}>
    <header>
      <h1>"Rain That Draws"</h1>
      <p class="tagline">
        "Draw on the puddle, and the rings of a shower will line up into your picture."
        if syncing.is_unsaved { <Unsaved/> }
      </p>
      <div class="actions">
        <UndoButtons/>
        <ShareButton/>
      </div>
    </header>
    <main>
      <Puddle/>
      if studio.is_sketching { <Tools/> } else { <Transport/> }
    </main>
    <aside>
      <Gallery/>
      if studio.is_sketching {
        <ArrangeTools/>
      } else {
        <Weather/>
      }
    </aside>
    <ToastList/>
    <Tooltips/>
  </div>
}
