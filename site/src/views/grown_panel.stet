// What the catalog makes of a finished shell, and what can be done with it.
import icons { Icon }
import ../keeper
import ../nursery
import ../rules/catalog { listing_of }
import ../screens

pub view GrownPanel() {
  live listing = listing_of(keeper.snail)

  <section aria-label="The finished shell">
    <div>
      <h2 id="family">{@listing.family.label}</h2>
      <p class="muted">{@listing.family.hint}</p>
    </div>
    <p id="verdict" class.repeats={@listing.period is not none}>
      <Icon name={if @listing.period is none { icons.shuffle } else { icons.repeat }}/>
      {@listing.verdict}
    </p>
    <button on.click={breed()}><Icon name={icons.egg}/>"Breed from {keeper.snail.name()}"</button>
  </section>
}

fn breed() {
  nursery.choose_mother(keeper.snail.id)
  screens.jump_to(:breed)
}
