// The shell unrolled, with a mark beside each row that was disturbed. Any cell can be asked about.
import ../keeper
import ../rules/explain { Place }
import ../rules/row { lip_cells }
import ./care_panel { CareIcon }
import ./picture { Picture }

const hint = "The newest row is at the bottom. Point at a cell to see why it's on or off."

pub view Strip(edit probe: Place?) {
  <section class="panel strip">
    <h3>"The shell, unrolled"</h3>
    // The focus stops here, since the browser would scroll away from the lip to show the sheet.
    <div
      class="scroller"
      follow={keeper.snail.id}
      tabindex="0"
      role="group"
      aria-label="Pick a cell with the arrow keys"
      on.keydown={
        @probe = place_after_key(@probe, event.key) else return
        event.prevent_default()
        Window.scroll_into_view("probe")
      }
    >
      <div
        class="sheet"
        on.pointermove={@probe = place_under(event)}
        on.pointerup={@probe = place_under(event)}
      >
        <Picture
          id="strip"
          subject={:unrolled(keeper.shell.rows, keeper.snail.egg.looks)}
          aria-label="{keeper.snail.name()}'s shell, unrolled"
        />
        <CareMarks/>
        if @probe is some(probe) {
          <span
            id="probe"
            style.top="{height_of(probe.day)}%"
            style.left="{100.0 * (F64(probe.cell) + 0.5) / F64(lip_cells)}%"
          ></span>
        }
      </div>
      if keeper.is_waiting_to_start {
        <p id="start">"Press Grow, Finish or a care button to start this shell."</p>
      }
    </div>
    <small id="reason" class="muted" role="status">{reason_at(@probe) else hint}</small>
  </section>
}

fn reason_at(probe: Place?) -> Text? {
  explain.describe_cell(keeper.snail.egg, keeper.shell, try probe)
}

fn place_under(event: PointerEvent) -> Place {
  rows = keeper.shell.rows.size
  Place {
    day: (F64(rows) * event.y / event.height).floor().to_int_clamped(0, rows - 1),
    cell: (F64(lip_cells) * event.x / event.width).floor().to_int_clamped(0, lip_cells - 1),
  }
}

// The keys start from the middle of the lip. It's none for a key that isn't an arrow.
fn place_after_key(probe: Place?, key: Str) -> Place? {
  (across, down) = match key {
    "ArrowLeft" => (-1, 0)
    "ArrowRight" => (1, 0)
    "ArrowUp" => (0, -1)
    "ArrowDown" => (0, 1)
    else => return none
  }

  age = keeper.snail.diary.age
  from = probe else return Place { day: age, cell: lip_cells / 2 }
  Place { day: (from.day + down).clamp(0, age), cell: (from.cell + across).floor_mod(lip_cells) }
}

// How far down the sheet the middle of a day's row is, in percent.
fn height_of(day: Int) -> F64 { 100.0 * (F64(day) + 0.5) / F64(keeper.shell.rows.size) }

view CareMarks() {
  for day, care in keeper.snail.diary.disturbances {
    <span
      class="mark care-{care.name}"
      title="{care.label} on day {day}"
      style.top="{height_of(day)}%"
    >
      <CareIcon care={care}/>
    </span>
  }
}
