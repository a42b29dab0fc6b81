import ./reference { point }

pub fn scale_of(text: Str) -> Scale { Scale.read(text) else panic("that's a cube size") }

expect scale_of("12") == Scale { side: 12, steps_per_unit: 1 }
expect scale_of("2.50") == Scale { side: 5, steps_per_unit: 2 }
expect scale_of(".3") == Scale { side: 3, steps_per_unit: 10 }
expect scale_of("0.00000095367431640625") == Scale { side: 1, steps_per_unit: 1 << 20 }

test "a cube size is a positive decimal that's in range" {
  text = each("", ".", "0", "0.000", "-1", "+1", "1e3", "1.2.3", "1000000000001", "0.0000000000001")
  expect Scale.read(text) is none
}

test "a size is written as it was read" (whole: u16, thousandths: u8) {
  text = "{whole}.{Int(thousandths).zero_pad(3)}1"
  expect "{scale_of(text)}" == text
}

test "lengths and volumes are written exactly" {
  expect scale_of("0.25").length_text(-1) == "-0.25"
  expect scale_of("0.25").length_text(8) == "2"
  expect scale_of("0.25").volume_text(65) == "1.015625"
  expect scale_of("0.000000000001").volume_text(9) == "0.{"0".repeat(35)}9"
}

test "a corner that's too many steps from zero is refused" {
  origin = point(0, 0, 0)
  half = space.max_coordinate / 2
  scale = scale_of("0.5")
  expect scale.in_steps(Triangle { a: origin, b: origin, c: point(1, half, -half) }).c
    == point(2, 2 * half, -2 * half)
  expect scale.in_steps(Triangle {
    a: origin,
    b: origin,
    c: point(0, 0, -half - 1),
  }) fails TooFine {}
}

test "steps are made only as fine as halving needs" {
  expect scale_of("12").with_room_to_halve(2) == Scale { side: 12, steps_per_unit: 1 }
  expect scale_of("12").with_room_to_halve(4) == Scale { side: 48, steps_per_unit: 4 }
  expect scale_of("0.3").with_room_to_halve(1) == Scale { side: 6, steps_per_unit: 20 }
  expect scale_of("1").with_room_to_halve(40) fails TooFine {}
  expect scale_of("999999999999").with_room_to_halve(1) fails TooFine {}
}
