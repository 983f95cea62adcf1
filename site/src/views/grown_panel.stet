// What the catalog makes of a finished shell, and what can be done with it.
import icons { Icon }
import ../keeper
import ../nursery
import ../rules/catalog { listing_of }
import ../screens
import ./wallpaper_dialog { WallpaperDialog }

pub view GrownPanel() {
  var is_unrolled = false

  live listing = listing_of(keeper.snail)

  <section aria-label="The finished shell">
    <div>
      <h2 id="family">{@listing.family.label}</h2>
      <p class="muted">{@listing.family.hint}</p>
    </div>
    <p id="verdict" class.repeats={@listing.period is not none}>
      <Icon name={if @listing.period is none { icons.shuffle } else { icons.repeat }}/>
      {@listing.verdict}
    </p>
    <button class="primary" on.click={@is_unrolled = true}>
      <Icon name={icons.wallpaper}/>"Unroll as wallpaper"
    </button>
    <button on.click={breed()}><Icon name={icons.egg}/>"Breed from {keeper.snail.name()}"</button>
  </section>
  if @is_unrolled {
    <WallpaperDialog snail={keeper.snail} on.close={@is_unrolled = false}/>
  }
}

fn breed() {
  nursery.choose_mother(keeper.snail.id)
  screens.jump_to(:breed)
}
