// The shape of a shell. Its lip is an oval that winds down round an axis and swells as it goes.
import math { tau }
import ../rules/looks { Form }
import ./space { Point, Rotation, ease }
import ./tube { Tube }

// Shows the shell's best side: it's spun on its axis, tilted upright, and then leaned to the right.
// Both poses keep the outside of the lip in view, since the newest rows are there.
pub fn pose(form: Form) -> Rotation {
  (spin, tilt, lean) = match form {
    :moon => (-1.3, 0.85, 0.3)
    :turban => (-1.2, 1.2, 0.25)
    :whelk => (-0.95, 1.4, 0.6)
    :cone => (0.5, 1.35, 0.9)
    :coil => (-1.2, 0.45, 0.9)
  }

  Rotation {}.rolled(spin).turned(0.0, -tilt).rolled(lean)
}

// How the shell sits on a snail's back, with its mouth low and to the front.
pub fn carrying_pose(form: Form) -> Rotation {
  (spin, tilt, lean) = match form {
    :moon => (0.0, 0.3, -0.55)
    :turban => (1.7, 1.2, 0.55)
    :whelk => (0.9, 1.3, 0.9)
    :cone => (0.7, 1.3, 1.15)
    :coil => (0.0, 0.0, -0.55)
  }

  Rotation {}.rolled(spin).turned(0.0, -tilt).rolled(lean)
}

// The tube goes on inward past the printed rows, as the bare tip that the snail had in its egg.
fn all_turns(form: Form) -> F64 { 2.5 * form.turns }

// The tube starts at the lip, which is at the bottom and opens to the left. The apex is nearest.
pub fn surface(form: Form, rings: Size, sides: Size) -> Tube {
  Tube(:shell, rings, sides, (along, around) => {
    turns = turns_at(form, along)
    (out, up) = outline(form, around)

    // The last few rings close up, so that the tip has no hole.
    radius = out * (1.0 - ease(along, 0.8, 1.0))
    Point(radius * (tau * turns).sin(), -radius * (tau * turns).cos(), up) * form.swell.pow(-turns)
  })
}

// How many turns back from the lip a place is. The large turns get more of the tube's rings.
pub fn turns_at(form: Form, along: F64) -> F64 { all_turns(form) * along * (0.5 + 0.5 * along) }

// A point of the lip, as its distance from the axis and its height. Halfway around is outermost.
fn outline(form: Form, around: F64) -> (F64, F64) {
  angle = tau * (around - 0.5)
  (1.0 + form.width * angle.cos() + form.lean * angle.sin(), form.height * angle.sin() - form.drop)
}

// How much light reaches a point of the outline, past the turn that's `scale` times as large.
// That darkens the crease where two turns meet.
pub fn daylight(form: Form, around: F64, scale: F64) -> F64 {
  (out, up) = outline(form, around)
  rise = (up / scale + form.drop) / form.height
  reach = (out / scale - 1.0 - form.lean * rise) / form.width
  0.5 + 0.5 * ease((rise * rise + reach * reach).sqrt(), 0.85, 1.0 + 0.3 / scale)
}
