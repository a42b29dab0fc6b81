// A cube size such as 0.25 isn't a whole number. So the work is done in steps, which divide the
// model's unit finely enough that it is one, and the results are written back as exact decimals.
import ./space { Coordinate, Point, Side, Triangle, max_coordinate }

type StepsPerUnit = Int where 1 <= it <= max_coordinate

// A cube size of `side / steps_per_unit`. The divisor's only prime factors are 2 and 5.
pub type Scale { pub readonly side: Side, pub readonly steps_per_unit: StepsPerUnit }

pub data TooFine {}

pub TooFine is Shown {
  fn text(self) -> Text {
    "the cube size is too fine for exact arithmetic on this model: round it, or refine less"
  }
}

pub Scale is Shown {
  fn text(self) -> Text { @length_text(@side) }
}

pub Scale is FromText {
  misfit =
    "must be a number above 0 and up to 1000000000000, such as 10 or 0.25, without too many digits"

  fn read(text: Str) -> Scale? {
    (whole, fraction) = text.cut('.')
    places = fraction else ""
    digits = "{whole}{places}"
    if not digits.bytes.all(byte => byte.is_digit()) { return none }
    var side = i128.parse(digits) catch _ { return none }

    // Each decimal place divides by 2 and by 5. Cancel those where possible, to keep steps large.
    var steps = 1
    for _ in 0..places.size {
      for factor in [2, 5] {
        if side % factor == 0 { side /= factor } else { steps = try steps.checked_mul(factor) }
      }
    }

    Scale { side: try Side.of(side), steps_per_unit: try StepsPerUnit.of(steps) }
  }
}

// Returns the same cube size, in steps that are fine enough to halve it this many times.
pub fn Scale.with_room_to_halve(self, halvings: Size) -> Scale {
  claim if succeeds {
    result.side * @steps_per_unit == @side * result.steps_per_unit
      and result.side % (1 << halvings) == 0
  }

  var scale = self, smallest_side: Int = @side
  for done in 0..halvings {
    invariant scale.side == smallest_side * (1 << done)

    if smallest_side % 2 == 0 {
      smallest_side /= 2
    } else {
      side = Side.of(2 * scale.side) else fail TooFine {}
      steps_per_unit = StepsPerUnit.of(2 * scale.steps_per_unit) else fail TooFine {}
      scale = Scale { side, steps_per_unit }
    }
  }

  scale
}

// Converts a triangle from the model's units to steps.
pub fn Scale.in_steps(self, triangle: Triangle) -> Triangle {
  claim if succeeds { result.is_scaled(triangle, @steps_per_unit) }

  Triangle { a: @point(triangle.a), b: @point(triangle.b), c: @point(triangle.c) }
}

fn Scale.point(self, point: Point) -> Point {
  Point { x: @coordinate(point.x), y: @coordinate(point.y), z: @coordinate(point.z) }
}

fn Scale.coordinate(self, units: Coordinate) -> Coordinate {
  Coordinate.of(i128(units) * @steps_per_unit) else fail TooFine {}
}

// Writes a length that's given in steps, in the model's units.
pub fn Scale.length_text(self, steps: Int) -> Text { decimal(steps, @steps_per_unit) }

// Writes a volume that's given in cubic steps, in the model's units.
pub fn Scale.volume_text(self, cubic_steps: i128) -> Text {
  decimal(cubic_steps, i128(@steps_per_unit) * @steps_per_unit * @steps_per_unit)
}

// Long division, which ends because the divisor's only prime factors are 2 and 5.
fn decimal(dividend: i128, divisor: i128) -> Text {
  sign = if dividend < 0 { "-" } else { "" }
  var text = "{sign}{dividend.abs() / divisor}", remainder = dividend.abs() % divisor
  if remainder != 0 { text.push('.') }
  while remainder != 0 {
    text.add_int(Int(remainder * 10 / divisor))
    remainder = remainder * 10 % divisor
  }

  text
}
