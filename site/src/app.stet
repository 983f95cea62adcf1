import site
import widgets/tooltips
import ./views/tank_screen { TankScreen }

const config = site.Config { base: "./", wasm: ["site/src/paint/portrait"] }

view Page() {
  <div class="dark page">
    <header>
      <h1>"One Row of Shell"</h1>
      <p class="muted">
        "A sea snail prints one row a day. Every feast, fast and cold night leaves its mark."
      </p>
    </header>
    <main>
      <TankScreen/>
    </main>
    <tooltips.Tooltips/>
  </div>
}
