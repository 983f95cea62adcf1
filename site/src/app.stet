import site
import widgets/dialog
import widgets/tabs
import widgets/toasts
import widgets/tooltips
import ./keeper
import ./locks
import ./rules/tank { Tank }
import ./saving
import ./screens { Screen }
import ./views/breed_screen { BreedScreen }
import ./views/catalog_screen { CatalogScreen }
import ./views/tank_screen { TankScreen }
import ./views/care_panel
import ./windows

const config = site.Config { base: "./", wasm: ["site/src/paint/portrait"] }

// Every release goes through offer_release, which asks first.
claim never uses Tank.release except [tank_screen.offer_release]

// Nothing saves a tank except by way of saving.change_with, which starts from the last one saved.
// The two functions of locks.stet are named because the browser's locks count as storage.
claim never uses Storage.set except [
  saving.change_with,
  windows.pause_others,
  locks.share,
  locks.is_held,
]

// Only the Grow button sets time going, so a hatchling waits for it.
claim never uses keeper.grow except [care_panel.toggle_growth]

view Page() {
  <div
    class="dark page"
    on.pointerdown={windows.pause_others()}
    on.focusin={windows.pause_others()}
  >
    <header>
      <h1 id="top" tabindex="-1">"One Row of Shell"</h1>
      <p class="muted">
        "A sea snail prints one row a day. A feast or a fast can change that row, and a chill always does."
      </p>
      <tabs.Tabs
        id="screens"
        aria-label="Screens"
        items={Screen.all}
        selected={screens.screen}
        on.select={screens.open(value)}
      >
        view label(screen) { {screen.label} }
      </tabs.Tabs>
    </header>
    <main>
      if saving.is_save_unreadable {
        <p class="alert warning" role="alert">
          "Your saved tank couldn't be read, so this is "
          if saving.has_old_save { "an older one." } else { "a new one." }
        </p>
      }
      <tabs.Panel id="screens">
        match screens.screen {
          :tank => <TankScreen/>
          :breed => <BreedScreen/>
          :catalog => <CatalogScreen/>
        }
      </tabs.Panel>
    </main>
    <dialog.ConfirmDialog/>
    <toasts.ToastList/>
    <tooltips.Tooltips/>
  </div>
}
