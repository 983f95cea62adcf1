// The controls for a snail that's still growing, and the count of the care that it has had.
import icons { Icon }
import ../keeper { Pace }
import ../rules/care { Care }
import ../rules/diary { Interval, Routine }

const intervals: List<Interval> = [6, 12, 18, 24, 36, 60, 90]

pub view CareIcon(care: Care) {
  match care {
    :graze => <Icon name={icons.leaf}/>
    :feast => <Icon name={icons.salad}/>
    :fast => <Icon name={icons.circle_dashed}/>
    :chill => <Icon name={icons.snowflake}/>
  }
}

pub view CarePanel() {
  <section aria-label="Care">
    <Timekeeping/>
    <h3>"Print the next row"</h3>
    <div class="cares">
      for care in Care.all {
        <button
          class="plain care care-{care.name}"
          aria-label={care.label}
          aria-describedby="effect-{care.name}"
          on.click={keeper.give(care)}
        >
          <b><CareIcon care={care}/>{care.label}</b>
          <small id="effect-{care.name}">{care.effect}</small>
        </button>
      }
    </div>
    <RoutinePicker/>
  </section>
}

fn toggle_growth() {
  if keeper.is_growing { keeper.pause() } else { keeper.grow() }
}

view Timekeeping() {
  <div class="line">
    <button class="primary" on.click={toggle_growth()}>
      if keeper.is_growing {
        <Icon name={icons.pause}/>"Pause"
      } else {
        <Icon name={icons.play}/>"Grow"
      }
    </button>
    <select aria-label="Pace" value={keeper.pace} on.change={keeper.set_pace(value)}>
      for pace in Pace.all { <option value={pace.name}>{pace.label}</option> }
    </select>
    <button on.click={keeper.finish()}>"Finish"</button>
  </div>
}

view RoutinePicker() {
  <div class="line">
    <select
      aria-label="Routine"
      value={keeper.routine.care}
      on.change={keeper.set_routine(Routine { ..keeper.routine, care: value })}
    >
      for care in Care.all {
        <option value={care.name}>
          if care == :graze { "No routine" } else { "Routine {care.name}" }
        </option>
      }
    </select>
    <select
      aria-label="How often"
      disabled={keeper.routine.care == :graze}
      value={keeper.routine.interval}
      on.change={keeper.set_routine(Routine { ..keeper.routine, interval: value })}
    >
      for days in intervals { <option value="{days}">"every {days} days"</option> }
    </select>
  </div>
}

pub view CareTally() {
  <p id="tally">
    for care in Care.all.filter(care => care != :graze) {
      <span class="care-{care.name}">
        <CareIcon care={care}/>
        {keeper.snail.diary.days_of(care).with_noun(care.name, "{care.name}s")}
      </span>
    }
  </p>
}
