// The controls that plan a growing snail's care. None of them prints a row.
import ../planner
import ../rules/care { Care }

pub view PlanPanel() {
  <section aria-label="Plan">
    <h3>"Plan ahead"</h3>
    <small id="report" role="status" class.refusal={planner.report?.is_refusal == true}>
      {planner.report?.words else ""}
    </small>
    <RoutineForm/>
  </section>
}

view RoutineForm() {
  var care = Care.fast
  var interval = "36"
  var first = "36"
  var last = "360"

  <details>
    <summary>"Add a routine"</summary>
    <form
      on.input={_ = planner.start_planning()}
      on.submit={planner.plan_routine(@care, @interval, @first, @last)}
    >
      <label>
        "Care"
        <select value={edit @care}>
          for choice in Care.all { <option value={choice.name}>{choice.label}</option> }
        </select>
      </label>
      <label>"Interval"<input inputmode="numeric" value={edit @interval}/></label>
      <label>"First day"<input inputmode="numeric" value={edit @first}/></label>
      <label>"Last day"<input inputmode="numeric" value={edit @last}/></label>
      <button>"Plan routine"</button>
    </form>
  </details>
}
