// What a cube's kind truly is, from the triangles alone. The claims compare the program's answers
// with this.
import ./crossing
import ./rows { Kind }
import ./space { Cube, Triangle, touches }

pub spec fn is_touched(triangles: [Triangle], cube: Cube, side: Int) -> Bool {
  any triangle in triangles { touches(triangle, cube, side) }
}

pub spec fn true_kind(triangles: [Triangle], cube: Cube, side: Int) -> Kind {
  opaque
  if is_touched(triangles, cube, side) { return :surface }
  crossings = triangles.count(triangle => crossing.is_before(triangle, cube, side))
  if crossings % 2 == 1 { :inside } else { :outside }
}
