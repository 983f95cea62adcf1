// The controls that plan a growing snail's care. None of them prints a row.
import icons { Icon }
import ../keeper
import ../planner
import ../rules/care { Care }
import ../rules/explain

pub view PlanPanel() {
  <section aria-label="Plan">
    <h3>"Plan ahead"</h3>
    <DayPicker/>
    <div class="choices">
      for care in Care.all {
        <button
          class="plain care-{care.name}"
          aria-pressed={planned_care() == care}
          on.click={planner.plan_day(care)}
        >
          "Plan {care.name}"
        </button>
      }
    </div>
    <small id="report" role="status" class.refusal={planner.report?.is_refusal == true}>
      {planner.report?.words else describe_day()}
    </small>
    <RoutineForm/>
  </section>
}

// It's none unless an unprinted day is chosen.
fn planned_care() -> Care? {
  day = try planner.chosen_day
  if day > keeper.snail.diary.age { keeper.snail.diary.care_due(day) } else { none }
}

fn describe_day() -> Text {
  day = planner.chosen_day else return "Choose a day on the shell, or type its number."
  care = planned_care() else return "Day {day} is printed."
  if care == :graze { return "Grazing planned for day {day}." }
  "{explain.describe_care(keeper.whole_shell, day, true)}."
}

view DayPicker() {
  <div class="day">
    <label for="day">"Day"</label>
    <button class="icon" aria-label="Earlier day" on.click={planner.step_day(-1)}>
      <Icon name={icons.minus}/>
    </button>
    <input
      id="day"
      inputmode="numeric"
      autocomplete="off"
      value={planner.day_text}
      on.input={planner.type_day(value)}
    />
    <button class="icon" aria-label="Later day" on.click={planner.step_day(1)}>
      <Icon name={icons.plus}/>
    </button>
    <button
      class="ghost small"
      aria-label="Show this day"
      disabled={planner.chosen_day is none}
      on.click={Window.scroll_into_view("chosen")}
    >
      "Show"
    </button>
    <button class="small" disabled={not planner.can_undo} on.click={planner.undo()}>"Undo"</button>
    <button class="ghost small" on.click={planner.offer_to_clear()}>"Clear plan"</button>
  </div>
}

view RoutineForm() {
  var care = Care.fast
  var interval = "36"
  var first = "36"
  var last = "360"

  <details>
    <summary>"Add a routine"</summary>
    <form
      on.input={_ = planner.start_planning()}
      on.submit={planner.plan_routine(@care, @interval, @first, @last)}
    >
      <label>
        "Care"
        <select value={edit @care}>
          for choice in Care.all { <option value={choice.name}>{choice.label}</option> }
        </select>
      </label>
      <label>"Interval"<input inputmode="numeric" value={edit @interval}/></label>
      <label>"First day"<input inputmode="numeric" value={edit @first}/></label>
      <label>"Last day"<input inputmode="numeric" value={edit @last}/></label>
      <button>"Plan routine"</button>
    </form>
  </details>
}
