import ./reference { Tetrahedra, point }

test "tetrahedra are closed, even flat ones" (tetrahedra: Tetrahedra) {
  triangles = reference.triangles_of(tetrahedra)
  expect Model(triangles).triangles == triangles
}

test "a model with any one triangle missing or doubled is refused" {
  var triangles = each(reference.box(0, 3), reference.octahedron(space.max_coordinate))
  at = each(0..triangles.size)
  if each(true, false) { _ = triangles.remove(at) } else { triangles.push(triangles[at]) }
  expect Model(triangles) fails :gap(_, _)
}

test "a long edge may meet two short ones, but only exactly" {
  (a, b, c, d) = (point(0, 0, 0), point(6, 6, 0), point(0, 6, 0), point(0, 0, 6))
  is_on_edge = each(true, false)
  middle = if is_on_edge { point(2, 2, 0) } else { point(2, 3, 0) }
  triangles: List<Triangle> = [
    Triangle { a, b: middle, c },
    Triangle { a: middle, b, c },
    Triangle { a, b, c: d },
    Triangle { a, b: c, c: d },
    Triangle { a: b, b: c, c: d },
  ]

  if is_on_edge {
    expect Model(triangles).triangles == triangles
  } else {
    expect Model(triangles) fails :gap(_, _)
  }
}

expect Model([]) fails :no_triangles
