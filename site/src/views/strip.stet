// The shell unrolled, with a mark beside each row that was disturbed.
import ../keeper
import ../paint/image
import ./care_panel { CareIcon }
import ./picture { Picture }

pub view Strip() {
  live picture = image.unrolled(keeper.shell.rows, keeper.snail.egg.looks)

  <section class="panel strip">
    <h3>"The shell, unrolled"</h3>
    <div class="scroller" follow={keeper.snail.id}>
      <div class="sheet">
        <Picture id="strip" image={@picture} aria-label="{keeper.snail.name()}'s shell, unrolled"/>
        <CareMarks/>
      </div>
    </div>
    <small class="muted">"The newest row, at the bottom, is the lip."</small>
  </section>
}

// How far down the sheet the middle of a day's row is, in percent.
fn height_of(day: Int) -> F64 { 100.0 * (F64(day) + 0.5) / F64(keeper.shell.rows.size) }

view CareMarks() {
  for day, care in keeper.snail.diary.disturbances {
    <span
      class="mark care-{care.name}"
      title="{care.label} on day {day}"
      style.top="{height_of(day)}%"
    >
      <CareIcon care={care}/>
    </span>
  }
}
