// Rain That Draws: sketch on a puddle, and watch a shower's rings line up into the picture.
import site
import widgets/toasts { ToastList }
import widgets/tooltips { Tooltips }
import ./gallery { Gallery }
import ./puddle { Puddle }
import ./sharing { ShareButton }
import ./studio
import ./tools { Tools, UndoButtons }
import ./transport { Transport }
import ./weather { Weather }

const config = site.Config { base: "./", wasm: ["site/src/water"] }

view Page() {
  <div class="page dark">
    <header>
      <h1>"Rain That Draws"</h1>
      <p>"Every ring spreads at the same speed. The picture is all in the timing."</p>
      <div class="actions">
        if studio.guest is none { <UndoButtons/> }
        <ShareButton/>
      </div>
    </header>
    <main>
      <Puddle/>
      if studio.is_sketching { <Tools/> } else { <Transport/> }
    </main>
    <aside>
      <Gallery/>
      if not studio.is_sketching { <Weather/> }
    </aside>
    <ToastList/>
    <Tooltips/>
  </div>
}
