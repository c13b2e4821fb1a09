// Rain That Draws: sketch on a puddle, and watch a shower's rings line up into the picture.
import site
import ./puddle { Puddle }
import ./transport { Transport }
import ./weather { Weather }

const config = site.Config { base: "./", wasm: ["site/src/water"] }

view Page() {
  <div class="page dark">
    <header>
      <h1>"Rain That Draws"</h1>
      <p>"Every ring spreads at the same speed. The picture is all in the timing."</p>
    </header>
    <main>
      <Puddle/>
      <Transport/>
    </main>
    <aside><Weather/></aside>
  </div>
}
