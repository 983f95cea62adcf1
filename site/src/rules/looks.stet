// What a snail inherits besides its table. None of it affects which cells are on.
import json { Json }
import random { Rng }

// The color of a cell that's on. Each is dark enough to show on any ground.
pub table Pigment | rgb: u32 {
  chestnut        | 0x7a3112
  indigo          | 0x22357f
  coral           | 0xc8402c
  kelp            | 0x14614f
  plum            | 0x67205f
  ink             | 0x1f1d29
}

// The color of a cell that's off.
pub table Ground | rgb: u32 {
  cream          | 0xfbedd0
  pearl          | 0xf2f3f5
  apricot        | 0xffd9b0
  foam           | 0xd8f2dd
  rose           | 0xfddad8
  gold           | 0xf6cf72
}

// The shape of a shell. The lip's middle is 1 from the axis, and `drop` below the apex. `width` and
// `height` are its half sizes, and `lean` is how far its top leans outward. It grows `swell` times
// in each turn, and a grown snail's rows cover `turns` turns.
pub table Form | turns: F64 | swell: F64 | drop: F64 | width: F64 | height: F64 | lean: F64 {
  moon         | 3.0        | 2.1        | 1.7       | 0.95       | 1.1         | 0.0
  turban       | 3.6        | 1.65       | 2.5       | 0.95       | 0.9         | 0.0
  whelk        | 4.2        | 1.45       | 5.6       | 1.15       | 1.7         | 0.4
  cone         | 4.5        | 1.3        | 4.2       | 0.5        | 2.7         | 0.75
  coil         | 2.2        | 2.2        | 0.15      | 0.52       | 0.52        | 0.0
}

pub data Looks is Json { pigment: Pigment, ground: Ground, form: Form }

// Takes each trait from one parent or the other.
pub fn mix(mother: Looks, father: Looks, edit rng: Rng) -> Looks {
  claim result.pigment == mother.pigment or result.pigment == father.pigment
  claim result.ground == mother.ground or result.ground == father.ground
  claim result.form == mother.form or result.form == father.form

  Looks {
    pigment: if rng.chance(0.5) { mother.pigment } else { father.pigment },
    ground: if rng.chance(0.5) { mother.ground } else { father.ground },
    form: if rng.chance(0.5) { mother.form } else { father.form },
  }
}

pub fn Looks.description(self) -> Text { "{@form.name} shell, {@pigment.name} on {@ground.name}" }

pub fn Looks.rgb(self, is_on: Bool) -> u32 {
  claim (result == @pigment.rgb) == is_on and (result == @ground.rgb) != is_on

  if is_on { @pigment.rgb } else { @ground.rgb }
}
