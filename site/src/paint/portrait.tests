fn pixels_of(days: Size, form: Form) -> List<List<u8>> {
  looks = Looks { pigment: :coral, ground: :gold, form }
  image = portrait(List.filled(days + 1, [true; 72]), looks, Rotation {}, 48)
  List.filled_by(48 * 48, at => List.filled_by(4, part => image.bytes[4 * at + part]))
}

// The shell is red and gold, so only the body is clearly blue.
fn is_body(pixel: [u8]) -> Bool { Int(pixel[2]) > Int(pixel[0]) + 25 }

test "a snail shows its body until the day that it's grown" {
  for form in Form.all {
    expect pixels_of(0, form).count(pixel => is_body(pixel)) > 60
    expect pixels_of(359, form).count(pixel => is_body(pixel)) > 60
    expect pixels_of(360, form).count(pixel => is_body(pixel)) == 0
  }
}
