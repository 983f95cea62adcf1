// The marks beside an unrolled shell, one for each feast, fast and chill, printed or planned.
import ../keeper
import ../rules/care { Care }
import ../rules/explain
import ./care_panel { CareIcon }
import ./sheet

pub view CareMarks() {
  for day, care in keeper.forecast.diary.disturbances {
    <CareMark day={day} care={care} is_planned={day > keeper.snail.diary.age}/>
  }
}

view CareMark(day: Int, care: Care, is_planned: Bool) {
  <span
    class="mark care-{care.name}"
    class.planned={is_planned}
    class.idle={keeper.whole_shell.is_as_grazed(day)}
    role="img"
    title={explain.describe_care(keeper.whole_shell, day, is_planned)}
    style.top="{sheet.percent_down(day)}%"
  >
    <CareIcon care={care}/>
  </span>
}
