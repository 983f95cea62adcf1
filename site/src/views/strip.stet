// The shell unrolled, and below its lip the forecast, with a mark beside each row that has care.
// Any cell can be asked about.
import browser
import ../keeper
import ../planner
import ../rules/care { Care }
import ../rules/catalog
import ../rules/diary { days_to_grow }
import ../rules/explain { Place }
import ../rules/row { lip_cells }
import ./care_panel { CareIcon }
import ./picture { Picture }

const hint = "The newest row is at the bottom. Point at a cell to see why it's on or off."
const growing_hint = "The shaded rows are still to come. Point at a cell to see why it's on or off."

const row_count = days_to_grow + 1

// A small frame shows this many printed rows, if it can do so and still show some of the forecast.
const rows_above_lip = 61.0

pub view Strip(edit probe: Place?) {
  var frame: HTMLElement? = none
  var did_press_sheet = false

  live outlook = catalog.forecast_for(keeper.whole_shell.rows)

  // Only a new row moves the view, so it holds still while the plan changes.
  task follow_lip {
    run while @frame is not none
    restart on keeper.snail.diary.age

    if @frame is some(frame) { show_lip(frame) }
  }

  task keep_lip_as_window_shrinks {
    run while @frame is not none

    loop {
      scroller = @frame else return
      old_height = scroller.get_bounding_client_rect().height
      await Window.wait_for(["resize"])
      (height, _, lip) = measure(scroller) else return
      if height < lip <= old_height { show_lip(scroller) }
    }
  }

  // The sheet also hears the end of a press that began elsewhere. With an on.pointerdown of its own
  // it would hold on to the pointer, and hear those that end elsewhere too.
  fn watch_presses(sheet: HTMLElement) {
    document.on_pointerdown(
      press => @did_press_sheet = sheet.contains(press.target?.as<Node>()),
      capture: true,
    )
  }

  fn pick(place: Place) {
    @probe = place
    planner.pick_day(place.day)
  }

  <section class="panel strip">
    <h3>"{keeper.snail.name()}'s shell, unrolled"</h3>
    if not keeper.snail.is_grown() { <p id="outlook" role="status">{@outlook}</p> }
    // The focus stops here, since the browser would scroll away from the lip to show the sheet.
    <div
      class="scroller"
      tabindex="0"
      role="group"
      aria-label="Pick a cell and its day with the arrow keys"
      on.mount={@frame = element}
      on.keydown={
        pick(place_after_key(@probe, event.key) else return)
        event.prevent_default()
        Window.scroll_into_view("probe")
      }
    >
      <div
        class="sheet"
        on.mount={watch_presses(element)}
        on.pointermove={@probe = place_under(event)}
        on.pointerup={if @did_press_sheet and event.button == 0 { pick(place_under(event)) }}
      >
        <Picture
          id="strip"
          subject={:unrolled(keeper.whole_shell.rows, keeper.snail.egg.looks)}
          aria-label="{keeper.snail.name()}'s shell, unrolled"
        />
        if not keeper.snail.is_grown() {
          <div id="unprinted" style.top="{100.0 * printed_share()}%"><b>"Forecast"</b></div>
          if planner.chosen_day is some(day) {
            <div id="chosen" style.top="{height_of(day)}%"></div>
          }
        }
        <CareMarks/>
        if @probe is some(probe) {
          <span
            id="probe"
            style.top="{height_of(probe.day)}%"
            style.left="{100.0 * (F64(probe.cell) + 0.5) / F64(lip_cells)}%"
          ></span>
        }
      </div>
      if keeper.is_waiting_to_start {
        <p id="start">"Press Grow, Finish or a care button to start this shell."</p>
      }
    </div>
    <small id="reason" class="muted" role="status">
      {reason_at(@probe) else if keeper.snail.is_grown() { hint } else { growing_hint }}
    </small>
  </section>
}

fn printed_share() -> F64 { F64(keeper.snail.diary.age + 1) / F64(row_count) }

// The heights of the frame and of a row, and how far below the frame's top the lip is, in pixels.
fn measure(frame: HTMLElement) -> (F64, F64, F64)? {
  outer = frame.get_bounding_client_rect()
  inner = (try frame.query_selector("canvas")).get_bounding_client_rect()
  (outer.height, inner.height / F64(row_count), inner.y - outer.y + inner.height * printed_share())
}

// Scrolls no further than it takes to have rows in view on both sides of the lip. This moves only
// the frame, where scroll_into_view would move the whole page too.
fn show_lip(frame: HTMLElement) {
  (height, row_height, lip) = measure(frame) else return
  lowest = (rows_above_lip * row_height).clamp(0.5 * height, 0.8 * height)
  frame.scroll_top += (lip - lip.clamp(0.2 * height, lowest)).round()
}

fn is_to_come(day: Int) -> Bool { day > keeper.snail.diary.age }

fn reason_at(probe: Place?) -> Text? {
  place = try probe
  explain.describe_cell(
    keeper.snail.egg,
    keeper.whole_shell,
    place,
    is_forecast: is_to_come(place.day),
  )
}

fn place_under(event: PointerEvent) -> Place {
  Place {
    day: (F64(row_count) * event.y / event.height).floor().to_int_clamped(0, days_to_grow),
    cell: (F64(lip_cells) * event.x / event.width).floor().to_int_clamped(0, lip_cells - 1),
  }
}

// The keys go on from the chosen day, wherever the pointer has drifted, or else start from the
// middle of the lip. It's none for a key that isn't an arrow.
fn place_after_key(probe: Place?, key: Str) -> Place? {
  (across, down) = match key {
    "ArrowLeft" => (-1, 0)
    "ArrowRight" => (1, 0)
    "ArrowUp" => (0, -1)
    "ArrowDown" => (0, 1)
    else => return none
  }

  cell = probe.map(place => (place.cell + across).floor_mod(lip_cells)) else lip_cells / 2
  if planner.chosen_day is some(day) { return Place { day: min(day + down, days_to_grow), cell } }
  from = probe else return Place { day: keeper.snail.diary.age, cell }
  Place { day: (from.day + down).clamp(0, days_to_grow), cell }
}

// How far down the sheet the middle of a day's row is, in percent.
fn height_of(day: Int) -> F64 { 100.0 * (F64(day) + 0.5) / F64(row_count) }

view CareMarks() {
  for day, care in keeper.forecast.diary.disturbances {
    <CareMark day={day} care={care} is_planned={is_to_come(day)}/>
  }
}

view CareMark(day: Int, care: Care, is_planned: Bool) {
  <span
    class="mark care-{care.name}"
    class.planned={is_planned}
    class.idle={keeper.whole_shell.is_as_grazed(day)}
    role="img"
    title={explain.describe_care(keeper.whole_shell, day, is_planned)}
    style.top="{height_of(day)}%"
  >
    <CareIcon care={care}/>
  </span>
}
