// Why all the edges on one line get the same direction, and no others do. It rests on Bézout's
// identity: a greatest common divisor is a sum of multiples of its numbers.
part of model

// The shortest whole-number step along its line, and the forward one of the two.
spec fn is_reduced(direction: SpecVector) -> Bool {
  opaque
  (direction.x, direction.y, direction.z) > (0, 0, 0)
    and any factors: SpecVector { factors.dot(direction) == 1 }
}

spec fn as_vector(direction: (Int, Int, Int)) -> SpecVector {
  SpecVector { x: direction.0, y: direction.1, z: direction.2 }
}

// A common divisor of a and b, how it's made from them, and how they're made from it.
spec data Divisor { value: Int, per_a: Int, per_b: Int, in_a: Int, in_b: Int }

spec fn euclid(a: Int, b: Int) -> Divisor {
  decreases b.abs()
  claim result.value >= 0, result.value == result.per_a * a + result.per_b * b
  claim a == result.in_a * result.value, b == result.in_b * result.value

  if b == 0 {
    return Divisor { value: a.abs(), per_a: a.sign(), per_b: 0, in_a: a.sign(), in_b: 0 }
  }

  Divisor { value, per_a, per_b, in_a, in_b } = euclid(b, a % b)
  Divisor {
    value,
    per_a: per_b,
    per_b: per_a - a / b * per_b,
    in_a: a / b * in_a + in_b,
    in_b: in_a,
  }
}

proof fn multiple_has_no_remainder(number: Int, times: Int, divisor: Int) {
  require divisor > 0, number == times * divisor
  claim number % divisor == 0, number == 0 or divisor <= number.abs()
}

proof fn euclid_finds_gcd(a: Int, b: Int) {
  require a.abs() <= 2 * space.max_coordinate, b.abs() <= 2 * space.max_coordinate
  claim euclid(a, b).value == a.gcd(b)

  Divisor { value, per_a, per_b, in_a, in_b } = euclid(a, b)
  if a != 0 or b != 0 { multiple_has_no_remainder(a, in_a, value) }
}

// `step` is what's left of `way` after dividing by its greatest common divisor, or by minus that.
proof fn dividing_reduces(way: SpecVector, divisor: Int) {
  spec step = SpecVector { x: way.x / divisor, y: way.y / divisor, z: way.z / divisor }

  require divisor != 0, divisor.abs() == euclid(euclid(way.x, way.y).value, way.z).value
  require (divisor < 0) == ((way.x, way.y, way.z) < (0, 0, 0))

  claim is_reduced(step), are_parallel(way, step)

  first = euclid(way.x, way.y)
  second = euclid(first.value, way.z)
  sign = divisor.sign()
  whole = SpecVector {
    x: first.in_a * second.in_a,
    y: first.in_b * second.in_a,
    z: second.in_b,
  }.times(sign)

  factors = SpecVector {
    x: second.per_a * first.per_a,
    y: second.per_a * first.per_b,
    z: second.per_b,
  }.times(sign)

  quotient_is_reduced(way, divisor, whole, factors)
}

proof fn quotient_is_reduced(way: SpecVector, divisor: Int, step: SpecVector, factors: SpecVector) {
  require divisor != 0, way == step.times(divisor), factors.dot(way) == divisor
  require (divisor < 0) == ((way.x, way.y, way.z) < (0, 0, 0))
  claim step == SpecVector { x: way.x / divisor, y: way.y / divisor, z: way.z / divisor }
  claim is_reduced(step), are_parallel(way, step)

  prove factors.dot(step) * divisor == divisor
}

proof fn each_is_a_multiple(u: SpecVector, v: SpecVector, for_u: SpecVector, for_v: SpecVector) {
  require are_parallel(u, v), for_u.dot(u) == 1, for_v.dot(v) == 1
  claim v == u or v == u.times(-1)

  multiple = for_u.dot(v)
  only_units_divide_one(u, v, multiple, for_v)
}

proof fn only_units_divide_one(u: SpecVector, v: SpecVector, multiple: Int, for_v: SpecVector) {
  require v == u.times(multiple), for_v.dot(v) == 1
  claim v == u or v == u.times(-1)

  prove multiple * for_v.dot(u) == 1
  prove multiple == 1 or multiple == -1
}

// A line has only one reduced direction.
proof fn reduced_is_unique(u: SpecVector, v: SpecVector) {
  require is_reduced(u), is_reduced(v), are_parallel(u, v)
  claim u == v

  prove every for_u: SpecVector {
    every for_v: SpecVector {
      if for_u.dot(u) == 1 and for_v.dot(v) == 1 { v == u or v == u.times(-1) }
    }
  } by {
    each_is_a_multiple(u, v, for_u, for_v)
  }
}
