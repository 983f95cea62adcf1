// Which presses and keys pick a cell of an unrolled shell.
import browser
import ../keeper
import ../planner
import ../rules/diary { days_to_grow }
import ../rules/explain { Place }
import ../rules/row { lip_cells }

// Tells a click on an element from a drag that began elsewhere and only ends there.
pub helper click_detector() {
  var began_inside = false

  // This listens to the whole document, to hear of the presses that begin outside the element too.
  // Don't give the element an on.pointerdown: it would then follow the pointer beyond its edges.
  pub fn attach(element: HTMLElement) {
    document.on_pointerdown(
      press => @began_inside = element.contains(press.target?.as<Node>()),
      capture: true,
    )
  }

  // Whether this pointerup on the element ends a click of the main button.
  pub fn is_click(release: PointerEvent) -> Bool { @began_inside and release.button == 0 }
}

// The keys go on from the chosen day, wherever the pointer has drifted, or else from the probe.
// With neither, they start at the middle of the lip. It's none for a key that isn't an arrow.
pub fn place_after_key(probe: Place?, key: Str) -> Place? {
  (across, down) = match key {
    "ArrowLeft" => (-1, 0)
    "ArrowRight" => (1, 0)
    "ArrowUp" => (0, -1)
    "ArrowDown" => (0, 1)
    else => return none
  }

  // The days stop at 0, which is the row that the snail hatched with, but the cells are a ring.
  from: Int? = if planner.chosen_day is some(day) { day } else { probe?.day }
  Place {
    day: from.map(day => (day + down).clamp(0, days_to_grow)) else keeper.snail.diary.age,
    cell: probe.map(place => (place.cell + across).floor_mod(lip_cells)) else lip_cells / 2,
  }
}
