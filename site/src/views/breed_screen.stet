// The screen on which two snails are crossed, and an egg is picked.
import icons { Icon }
import ../keeper
import ../nursery
import ../rules/genome { Origin }
import ../rules/snail { Egg, Snail }
import ../screens
import ./picture { Picture }
import ./rule_table { OriginKey, RuleTable }
import ./shelf { Shelf }

const preview_days = 71

pub view BreedScreen() {
  <div class="parents">
    <Parent
      title="Mother"
      origin={:mother}
      snail={nursery.mother}
      on.choose={nursery.choose_mother(value)}
    />
    <Parent
      title="Father"
      origin={:father}
      snail={nursery.father}
      on.choose={nursery.choose_father(value)}
    />
  </div>
  <header>
    <hgroup>
      <h2>"Their eggs"</h2>
      <p>"Each shows how its shell would begin if it only grazed."</p>
      <p id="keeping">
        "A pair keeps its eggs until you lay new ones. A reload, or closing this window, forgets them."
      </p>
    </hgroup>
    <OriginKey egg={nursery.clutch[0]}/>
    <button class="primary" on.click={nursery.lay_again()}>
      <Icon name={icons.egg}/>"Lay new eggs"
    </button>
  </header>
  <ul class="clutch">
    for at, egg in nursery.clutch key at { <EggCard egg={egg} number={at + 1}/> }
  </ul>
}

view Parent(title: Str, origin: Origin, snail: Snail, on.choose: Size) {
  <section id="parent-{origin.name}" class="panel parent">
    <h3>"{title}: {snail.name()}, table {snail.rule().number()}"</h3>
    <Shelf
      label="{title}, from your grown snails"
      snails={keeper.adults}
      chosen={snail.id}
      is_compact={true}
      on.choose={on.choose(value)}
    />
    <RuleTable egg={snail.egg} offered_as={origin}/>
  </section>
}

view EggCard(egg: Egg, number: Int) {
  live verb = if keeper.snails.any(snail => snail.egg == egg) { "Hatch a twin" } else { "Hatch" }

  fn hatch() {
    if await keeper.hatch(egg) { screens.jump_to(:tank) }
  }

  <li class="panel egg">
    <Picture
      subject={:unrolled(egg.preview(preview_days).rows, egg.looks)}
      aria-label="The first rows of egg {number}"
    />
    <div>
      <b>"Table {egg.genome.rule.number()}"</b>
      mutations = egg.genome.mutation_count()
      if mutations > 0 {
        <span class="mutations">" ✦ {mutations.with_noun("mutation", "mutations")}"</span>
      }
      <small class="muted">"A {egg.looks.description()}"</small>
    </div>
    <RuleTable egg={egg}/>
    <button aria-label="{@verb}: egg {number}" on.click={await hatch()}>{@verb}</button>
  </li>
}
