// The snail on show, which can be turned by dragging or by the arrow keys.
import icons { Icon }
import extra/gestures
import ../keeper
import ../paint/space { Rotation }
import ./picture { Picture }

// A picture that's changing is drawn small, to keep up, and then again in detail once it rests.
const quick_size = 560
const fine_size = 1000

// A drag across the whole width turns the shell this many radians.
const turn_per_width = 5.0
const spin_per_second = 0.7

pub view Turntable() {
  var rotation = Rotation {}
  var is_spinning = false
  var wants_forecast = false
  var pointers = gestures.Pointers.new()
  var rested_at: (Rotation, Int)? = none

  live is_forecast = @wants_forecast and not keeper.snail.is_grown()

  // The printed spiral is slow to paint, and needn't be painted again for a change of plan.
  live shown = if @is_forecast { keeper.forecast } else { keeper.snail.without_plan() }
  live moment = (@rotation, Int(keeper.snail.diary.age))
  live size = if @rested_at == @moment { fine_size } else { quick_size }

  task sharpen {
    run while not keeper.is_growing and not @is_spinning and @pointers.count() == 0
    restart on @moment

    await sleep(200ms)
    @rested_at = @moment
  }

  task spin {
    run while @is_spinning and @pointers.count() == 0

    var last_frame = await Window.next_frame()
    loop {
      now = await Window.next_frame()

      // A hidden tab gets no frames, so a long gap counts as a short one.
      @rotation = @rotation.turned(spin_per_second * min(now - last_frame, 100.0) / 1000.0, 0.0)
      last_frame = now
    }
  }

  fn reset() { (@rotation, @is_spinning) = (Rotation {}, false) }

  fn turn(motion: gestures.Motion?, width: F64) {
    step = motion else return
    @rotation = @rotation.turned(turn_per_width * step.dx / width, turn_per_width * step.dy / width)
  }

  <div
    class="turntable"
    tabindex="0"
    role="group"
    aria-label="Turn the shell by dragging, or with the arrow keys"
    on.pointerdown={if event.button == 0 { @pointers.press(event) }}
    on.pointermove={turn(@pointers.move(event), event.width)}
    on.pointerup={@pointers.lift(event)}
    on.pointercancel={@pointers.cancel(event)}
    on.keydown={
      if not event.key.starts_with("Arrow") { return }
      event.prevent_default()
      // An arrow's motion pans a view, which is the opposite of pushing the shell that way.
      turn(gestures.key(event, 1.0, 1.0), -1.0)
    }
  >
    <Picture
      id="spiral"
      subject={:spiral(@shown, @rotation, @size)}
      aria-label="{keeper.snail.name()}'s shell{if @is_forecast { ", as forecast for day 360" } else { "" }}"
    />
  </div>
  <footer>
    if not keeper.snail.is_grown() {
      <div class="forecast">
        <label>
          <input type="checkbox" role="switch" checked={edit @wants_forecast}/>"As planned"
        </label>
        if @is_forecast { <b>"Forecast for day 360"</b> }
      </div>
    }
    <small>"Drag the shell to turn it."</small>
    if @rotation != (Rotation {}) {
      <button class="ghost small" on.click={reset()}>"Reset"</button>
    }
    <button
      class="ghost small"
      aria-pressed={@is_spinning}
      on.click={@is_spinning = not @is_spinning}
    >
      <Icon name={icons.rotate_3d}/>"Spin"
    </button>
  </footer>
}
