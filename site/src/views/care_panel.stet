// The controls for a snail that's still growing, and the count of the care that it has had.
import icons { Icon }
import ../keeper { Pace }
import ../rules/care { Care }
import ../windows

pub view CareIcon(care: Care) {
  match care {
    :graze => <Icon name={icons.leaf}/>
    :feast => <Icon name={icons.salad}/>
    :fast => <Icon name={icons.circle_dashed}/>
    :chill => <Icon name={icons.snowflake}/>
  }
}

pub view CarePanel() {
  <section aria-label="Care">
    <Timekeeping/>
    <h3>"Print the next row"</h3>
    <div class="cares">
      for care in Care.all {
        <button
          class="plain care care-{care.name}"
          aria-label={care.label}
          aria-describedby="effect-{care.name}"
          on.click={keeper.give(care)}
        >
          <b><CareIcon care={care}/>{care.label}</b>
          <small id="effect-{care.name}">{care.effect}</small>
        </button>
      }
    </div>
  </section>
}

fn toggle_growth() {
  if keeper.is_growing { return keeper.pause() }

  // A screen reader can press Grow with no pointer or focus, so the others may not have heard yet.
  windows.pause_others()
  keeper.grow()
}

view Timekeeping() {
  <div class="line">
    <button class="primary" on.click={toggle_growth()}>
      if keeper.is_growing {
        <Icon name={icons.pause}/>"Pause"
      } else {
        <Icon name={icons.play}/>"Grow"
      }
    </button>
    <select aria-label="Pace" value={keeper.pace} on.change={keeper.set_pace(value)}>
      for pace in Pace.all { <option value={pace.name}>{pace.label}</option> }
    </select>
    <button on.click={keeper.finish()}>"Finish"</button>
  </div>
}

pub view CareTally() {
  <p id="tally">
    for care in Care.all.filter(care => care != :graze) {
      <span class="care-{care.name}">
        <CareIcon care={care}/>
        {keeper.snail.diary.days_of(care).with_noun(care.name, "{care.name}s")}
      </span>
    }
  </p>
}
