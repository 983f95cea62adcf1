// Colors and lighting. A color is a Point whose parts are red, green and blue, from 0 to 255.
import ./space { Point }

const toward_sun = Point(-0.4, 0.65, 0.65).unit()
const glint_direction = (toward_sun + Point { z: 1.0 }).unit()

// Surfaces that face away from the viewer pick up a little of the water's color.
const water = Point(14.0, 44.0, 52.0)

pub fn color_of(rgb: u32) -> Point { Point(F64(rgb >> 16), F64((rgb >> 8) & 255), F64(rgb & 255)) }

pub fn blend(from: Point, to: Point, share: F64) -> Point { from + (to - from) * share }

// The color of a wet surface that faces `facing`, and gets `daylight` of the light, from 0 to 1.
pub fn lit(color: Point, facing: Point, daylight: F64) -> u32 {
  normal = facing.unit()
  sun = 0.5 + 0.5 * normal.dot(toward_sun)
  edge = 1.0 - normal.z.abs()
  away = 1.0 - normal.dot(glint_direction)
  glint = 0.6 / (1.0 + 90.0 * away + 9000.0 * away * away)
  shaded = color * (0.4 + 0.66 * sun * sun) + water * (edge * edge)
  seen = blend(shaded, color_of(0xffffff), glint) * daylight
  channel(seen.x) << 16 | channel(seen.y) << 8 | channel(seen.z)
}

fn channel(level: F64) -> u32 { u32(level.to_int_clamped(0, 255)) }
