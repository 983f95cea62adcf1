// Which screen is showing.
import ./keeper

pub table Screen | label: Str {
  tank           | "Tank"
  breed          | "Breed"
  catalog        | "Catalog"
}

pub var screen = Screen.tank

// A day can't be taken back, so none passes while the person is looking elsewhere.
pub fn open(screen: Screen) {
  if screen != :tank { keeper.pause() }
  @screen = screen
}

// Opens a screen from a button on another, which may be far down the page and is about to go.
pub fn jump_to(screen: Screen) {
  open(screen)
  Window.focus("top")
  Window.scroll_into_view("top")
}
