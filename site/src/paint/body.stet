// The animal itself, which carries its shell for as long as it's growing. It faces left, and
// stands on y = 0.
import math { tau }
import ./light { blend, color_of, lit }
import ./raster { Spot }
import ./space { Point, ease }
import ./tube { Tube }

const skin = 0x8290c4
const sole = 0xdfe0f2
const pupil = 0x181420

// A tube whose middle follows `path`, which has to lie in an upright plane.
fn limb(path: fn(F64) -> Point, radius: fn(F64) -> F64) -> Tube {
  Tube(:skin, 36, 18, (along, around) => {
    // The rings crowd together at the ends, which rounds them off.
    place = ease(along, 0.0, 1.0)
    sideways = Point { z: 1.0 }
    down = (path(place + 0.01) - path(place - 0.01)).cross(sideways).unit()
    outward = down * (tau * around).cos() + sideways * (tau * around).sin()
    path(place) + outward * radius(place)
  })
}

// A circle's height at a share of its width, where its radius is 1.
fn bulge(share: F64) -> F64 { max(0.0, 4.0 * share * (1.0 - share)).sqrt() }

fn trunk() -> Tube {
  limb(
    t => Point(
      -1.42 + 2.3 * t + 0.3 * t * t,
      0.08 + 0.14 * (1.0 - t) + 0.55 * (-7.0 * t).exp(),
      0.0,
    ),
    t => 0.25 * bulge(min(t * 4.0, 0.5)) * (1.0 - ease(t, 0.55, 1.0)),
  )
}

// The foot is flat, and ripples along its edge.
fn foot() -> Tube {
  var tube = limb(t => Point(-1.2 + 2.65 * t, 0.0, 0.0), t => (0.6 - 0.3 * t) * bulge(t))
  tube.move_points(p => Point(p.x, 0.08 + 0.24 * p.y + 0.14 * p.z * p.z * (13.0 * p.x).sin(), p.z))
  tube
}

fn stalk_point(t: F64, side: F64) -> Point {
  Point(-1.26 - (0.16 - 0.08 * side) * t - 0.08 * t * t, 0.66 + 0.6 * t, side * (0.1 + 0.18 * t))
}

fn stalk(side: F64) -> Tube { limb(t => stalk_point(t, side), t => 0.06 - 0.03 * t) }

fn eye(side: F64) -> Tube {
  ball = limb(t => stalk_point(1.0, side) + Point { y: 0.13 * (t - 0.4) }, t => 0.065 * bulge(t))
  Tube { ..ball, material: :eye }
}

// Fills the shell's mouth, and joins it to the trunk.
fn mantle(shell: Tube) -> Tube {
  Tube(:skin, 16, shell.sides, (along, around) => {
    rim = shell.point(0, (around * F64(shell.sides)).round().to_int_clamped(0, shell.sides))
    root = Point(-0.95, 0.28, 0.0)
    point = blend(root, rim, along)
    Point { ..blend(root, rim, along.sqrt() * (0.6 + 0.4 * along * along)), x: point.x }
  })
}

pub fn parts(shell: Tube) -> List<Tube> {
  [mantle(shell), trunk(), foot(), stalk(1.0), stalk(-1.0), eye(1.0), eye(-1.0)]
}

// The skin is paler underneath, and has pale freckles.
pub fn skin_color(spot: Spot) -> u32 {
  normal = if spot.normal.z < 0.0 { spot.normal * -1.0 } else { spot.normal }
  freckle = ease((80.0 * spot.along).sin() * (7.0 * tau * spot.around).sin(), 0.75, 0.95)
  depth = ease(normal.y, -0.7, 0.6) * (1.0 - 0.6 * freckle)
  lit(blend(color_of(sole), color_of(skin), depth), normal, 1.0)
}

pub fn eye_color(spot: Spot) -> u32 { lit(color_of(pupil), spot.normal, 1.0) }
