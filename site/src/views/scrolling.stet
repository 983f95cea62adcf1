// Keeps the lip in view, in the frame that scrolls an unrolled shell.
import browser
import ../keeper
import ./sheet

// A small frame shows this many printed rows, if it can do so and still show some of the forecast.
const rows_above_lip = 61.0

// These are in pixels, and `lip_depth` is how far below the frame's top the lip is.
data Measurements { frame_height: F64, row_height: F64, lip_depth: F64 }

pub helper lip_follower() {
  var frame: HTMLElement? = none

  pub fn attach(element: HTMLElement) { @frame = element }

  // Only a new row moves the view, so it holds still while the plan changes.
  task follow_lip {
    run while @frame is not none
    restart on keeper.snail.diary.age

    if @frame is some(frame) { show_lip(frame) }
  }

  task keep_lip_as_window_shrinks {
    run while @frame is not none

    loop {
      scroller = @frame else return
      old_height = scroller.get_bounding_client_rect().height
      await Window.wait_for(["resize"])
      now = measure(scroller) else return
      if now.frame_height < now.lip_depth <= old_height { show_lip(scroller) }
    }
  }
}

fn measure(frame: HTMLElement) -> Measurements? {
  outer = frame.get_bounding_client_rect()
  inner = (try frame.query_selector("canvas")).get_bounding_client_rect()
  Measurements {
    frame_height: outer.height,
    row_height: inner.height / F64(sheet.row_count),
    lip_depth: inner.y - outer.y + inner.height * sheet.printed_share(keeper.snail.diary.age),
  }
}

// Scrolls no further than it takes to have rows in view on both sides of the lip. This moves only
// the frame, where scroll_into_view would move the whole page too.
fn show_lip(frame: HTMLElement) {
  Measurements { frame_height, row_height, lip_depth } = measure(frame) else return
  deepest = (rows_above_lip * row_height).clamp(0.5 * frame_height, 0.8 * frame_height)
  frame.scroll_top += (lip_depth - lip_depth.clamp(0.2 * frame_height, deepest)).round()
}
