// The shell unrolled, and below its lip the forecast, with a mark beside each row that has care.
// Any cell can be asked about.
import browser
import ../keeper
import ../planner
import ../rules/catalog
import ../rules/explain { Place }
import ./care_marks { CareMarks }
import ./picking
import ./picture { Picture }
import ./scrolling
import ./sheet

const hint = "The newest row is at the bottom. Point at a cell to see why it's on or off."
const growing_hint = "The shaded rows are still to come. Point at a cell to see why it's on or off."

// The probe is the cell that's being asked about.
pub view Strip(edit probe: Place?) {
  live follower = scrolling.lip_follower()
  live clicks = picking.click_detector()
  live outlook = catalog.forecast_for(keeper.whole_shell.rows)

  fn pick(place: Place) {
    @probe = place
    planner.pick_day(place.day)
  }

  <section class="panel strip">
    <h3>"{keeper.snail.name()}'s shell, unrolled"</h3>
    if not keeper.snail.is_grown() { <p id="outlook" role="status">{@outlook}</p> }
    // The focus stops here, since the browser would scroll away from the lip to show the sheet.
    <div
      class="scroller"
      tabindex="0"
      role="group"
      aria-label="Pick a cell and its day with the arrow keys"
      on.mount={@follower.attach(element)}
      on.keydown={
        pick(picking.place_after_key(@probe, event.key) else return)
        event.prevent_default()
        Window.scroll_into_view("probe")
      }
    >
      <div
        class="sheet"
        on.mount={@clicks.attach(element)}
        on.pointermove={@probe = sheet.place_under(event)}
        on.pointerup={if @clicks.is_click(event) { pick(sheet.place_under(event)) }}
      >
        <Picture
          id="strip"
          subject={:unrolled(keeper.whole_shell.rows, keeper.snail.egg.looks)}
          aria-label="{keeper.snail.name()}'s shell, unrolled"
        />
        if not keeper.snail.is_grown() {
          <div id="unprinted" style.top="{100.0 * sheet.printed_share(keeper.snail.diary.age)}%">
            <b>"Forecast"</b>
          </div>
          if planner.chosen_day is some(day) {
            <div id="chosen" style.top="{sheet.percent_down(day)}%"></div>
          }
        }
        <CareMarks/>
        if @probe is some(probe) {
          <span
            id="probe"
            style.top="{sheet.percent_down(probe.day)}%"
            style.left="{sheet.percent_across(probe.cell)}%"
          ></span>
        }
      </div>
      if keeper.is_waiting_to_start {
        <p id="start">"Press Grow, Finish or a care button to start this shell."</p>
      }
    </div>
    <small id="reason" class="muted" role="status">
      {reason_at(@probe) else if keeper.snail.is_grown() { hint } else { growing_hint }}
    </small>
  </section>
}

fn reason_at(probe: Place?) -> Text? {
  place = try probe
  explain.describe_cell(
    keeper.snail.egg,
    keeper.whole_shell,
    place,
    is_forecast: place.day > keeper.snail.diary.age,
  )
}
