import ../rules/care { next_row }
import ../rules/row { Rule, row_of }

fn pixels_of(days: Size, form: Form) -> List<List<u8>> {
  looks = Looks { pigment: :coral, ground: :gold, form }
  image = portrait(List.filled(days + 1, [true; 72]), looks, Rotation {}, 48)
  List.filled_by(48 * 48, at => List.filled_by(4, part => image.bytes[4 * at + part]))
}

// The shell is red and gold, so only the body is clearly blue.
fn is_body(pixel: [u8]) -> Bool { Int(pixel[2]) > Int(pixel[0]) + 25 }

test "a snail shows its body until the day that it's grown" {
  for form in Form.all {
    expect pixels_of(0, form).count(pixel => is_body(pixel)) > 60
    expect pixels_of(359, form).count(pixel => is_body(pixel)) > 60
    expect pixels_of(360, form).count(pixel => is_body(pixel)) == 0
  }
}

// How many pixels of a spiral that's 96 across have the red of coral.
fn pigment_on(rows: List<Row>, form: Form) -> Int {
  image = portrait(rows, Looks { pigment: :coral, ground: :cream, form }, Rotation {}, 96)
  image.bytes.chunks(4).list().count(pixel => Int(pixel[0]) > Int(pixel[1]) + 50)
}

test "every form shows its five newest rows without being turned, growing or grown" {
  for form in Form.all {
    for age in [4, 359, 360] {
      expect pigment_on(List.filled(age + 1, [false; 72]), form) == 0
      expect pigment_on(List.filled_by(age + 1, day => [day > age - 5; 72]), form) >= 25
    }
  }
}

test "a hatchling with a few speckles shows pigment at day 4, even if it's a cone" {
  var rows: List<Row> = [row_of([5, 20, 33, 50, 64])]
  for day in 0..4 { rows.push(next_row(rows[day], Rule.numbered(30), :graze)) }
  for form in Form.all { expect pigment_on(rows, form) >= 5 }
}
