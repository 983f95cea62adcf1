// A row of snails to choose from.
import browser
import ../paint/space { Rotation }
import ../rules/snail { Snail }
import ./picture { Picture }

pub view Thumbnail(snail: Snail, size: Size = 144) {
  <Picture
    subject={:spiral(snail, Rotation {}, size)}
    is_lazy={true}
    aria-hidden="true"
    style.width="{size / 2}px"
    style.height="{size / 2}px"
  />
}

// The newest snail comes first.
pub view Shelf(
  label: Str,
  snails: [Snail],
  chosen: Int,
  is_compact: Bool = false,
  on.choose: Size,
) {
  <div
    class="shelf"
    class.compact={is_compact}
    role="group"
    aria-label={label}
    on.mount={center_chosen(element)}
  >
    for snail in snails.reversed() {
      <button
        class="plain panel"
        aria-label={snail.name()}
        aria-pressed={snail.id == chosen}
        on.click={on.choose(snail.id)}
      >
        <Thumbnail snail={snail}/>
        <span>
          <b>{snail.name()}</b>
          <small>"Table {snail.rule().number()}"</small>
          <small>
            if snail.is_grown() { "Grown" } else { "Day {snail.diary.age}" }
          </small>
        </span>
      </button>
    }
  </div>
}

// This scrolls only the shelf, where scroll_into_view would move the whole page too.
fn center_chosen(shelf: HTMLElement) {
  chosen = shelf.query_selector("[aria-pressed=true]") else return
  (outer, inner) = (shelf.get_bounding_client_rect(), chosen.get_bounding_client_rect())
  shelf.scroll_left = inner.x - outer.x - (outer.width - inner.width) / 2.0
}
