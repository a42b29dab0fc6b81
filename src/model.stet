// A model that's known to be closed, which is what gives it an inside.
import ./closed { Edge, Joint, are_parallel, is_closed }
import ./convex { SpecVector }
import ./piece { has_doubled_piece, is_in_doubled_piece }
import ./scale { Scale }
import ./solid
import ./space { Block, Cube, Point, Side, Triangle }

part proofs/direction, proofs/model

pub type Model { pub readonly triangles: List<Triangle> }
  claim is_closed(@triangles)

pub type BadModel = no_triangles | gap(corner: Point, line_through: Point) | doubled(corner: Point)

pub BadModel is Shown {
  fn text(self) -> Text {
    match self {
      :no_triangles => "the model has no triangles"
      :gap(corner, line_through) =>
        "the model isn't closed: there's a gap at {corner}, on the line through {line_through}"
      :doubled(corner) => "the model has a piece whose faces are all listed twice, at {corner}"
    }
  }
}

// One end of an edge, and the line that the edge lies on.
data EdgeEnd { corner: Point, direction: (Int, Int, Int) }

// Returns the same direction for any two different points of one line, in either order.
fn line_direction(from: Point, to: Point) -> (Int, Int, Int) {
  require from != to
  claim never panics
  claim is_reduced(as_vector(result))
  claim are_parallel(convex.way(from, to), as_vector(result))

  (x, y, z) = (to.x - from.x, to.y - from.y, to.z - from.z)
  steps = x.gcd(y).gcd(z)
  divisor = if (x, y, z) < (0, 0, 0) { -steps } else { steps }
  proof {
    euclid_finds_gcd(x, y)
    dividing_reduces(SpecVector { x, y, z }, divisor)
  }

  (x / divisor, y / divisor, z / divisor)
}

// A model is closed if every stretch of an edge borders an even number of triangles. That number
// only changes where an edge on the same line ends, so it's enough for those ends to pair up.
// Matching whole edges instead would refuse a long edge that meets two short ones.
pub fn Model.new(take triangles: List<Triangle>) -> Model {
  // A model is accepted just if it's closed and has no doubled piece.
  claim succeeds
    == (triangles.size > 0 and is_closed(triangles) and not has_doubled_piece(triangles))
  claim if succeeds { result.triangles == old triangles }

  // Any other fault is reported first.
  claim (fails BadModel.doubled(_)) == (is_closed(triangles) and has_doubled_piece(triangles))
  claim if fails BadModel.doubled(named) {
    triangles.first_where(triangle => is_in_doubled_piece(triangles, triangle))?.a == named
  }

  if triangles.is_empty() { fail BadModel.no_triangles }

  // Each end that has no partner yet, and the other end of its edge.
  var unpaired = Map<EdgeEnd, Point>()
  for at, triangle in triangles {
    invariant has_odd_ends(unpaired, triangles[..at], [])

    Triangle { a, b, c } = triangle
    for done, (corner, other) in [(a, b), (b, a), (b, c), (c, b), (c, a), (a, c)] {
      invariant has_odd_ends(unpaired, triangles[..at], closed.edges_of(triangle)[..done])

      prove closed.edges_of(triangle)[done] == Edge { from: corner, to: other }
      if corner == other { continue }
      end = EdgeEnd { corner, direction: line_direction(corner, other) }
      proof edge_has_one_end(Edge { from: corner, to: other }, end)
      if unpaired.swap_remove(end) is none { unpaired[end] = other }
    }
  }

  for end, other in unpaired { fail BadModel.gap(end.corner, other) }
  proof closed_if_none_are_left(unpaired, triangles)
  if piece.find_doubled(triangles) is some(at) { fail BadModel.doubled(triangles[at].a) }
  Model { triangles }
}

// Scaling a model leaves it closed.
pub fn Model.in_steps(self, scale: Scale) -> Model {
  claim if succeeds {
    result.triangles.size == @triangles.size and every at, triangle in @triangles {
      result.triangles[at].is_scaled(triangle, scale.steps_per_unit)
    }
  }

  triangles = @triangles.map(triangle => scale.in_steps(triangle))
  proof closed.scaling_leaves_closed(@triangles, triangles, scale.steps_per_unit)
  Model { triangles }
}

// The smallest block that holds all the cubes that the model touches.
pub fn Model.block(self, side: Side) -> Block {
  claim every cube: Cube {
    result.has(cube) or not solid.is_touched(@triangles, cube, side)
  }

  first = @triangles.first() else panic("a model has triangles")
  var block = first.block(side)
  for triangle in @triangles { block = block.joined(triangle.block(side)) }

  block
}
