import math { tau }

// A pipe that lies across the picture, from x = -0.5 to 0.5.
fn pipe(radius: F64) -> Tube {
  Tube(
    :skin,
    5,
    16,
    (along, around) => Point(
      along - 0.5,
      -radius * (tau * around).cos(),
      radius * (tau * around).sin(),
    ),
  )
}

fn count_blue(image: Image, blue: u8) -> Int {
  image.bytes.chunks(4).list().count(pixel => pixel[2] == blue and pixel[3] == 255)
}

test "the nearest surface shows, with no gaps, whichever is drawn first" {
  var raster = Raster(40)
  for radius in each([0.5, 0.25], [0.25, 0.5]) {
    raster.draw(
      pipe(radius),
      Rotation {},
      (spot, is_inside) => if radius == 0.5 and not is_inside and spot.normal.z > 0.0 {
        1
      } else {
        2
      },
    )
  }

  expect count_blue(raster.image, 1) == 20 * 20 and count_blue(raster.image, 2) == 0
}

test "turning a pipe shows its inside" {
  var raster = Raster(40)
  raster.draw(pipe(0.5), Rotation {}.turned(0.8, 0.0), (_, is_inside) => if is_inside {
    2
  } else {
    1
  })

  expect count_blue(raster.image, 2) > 200
}

test "what's outside the picture is left out" {
  var raster = Raster(40)
  raster.draw(pipe(1.5), Rotation {}, (_, _) => 1)
  expect count_blue(raster.image, 1) == 20 * 40
}
