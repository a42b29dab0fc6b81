// A model in parts, each of which is closed by itself.
import ./model { BadModel, Model }
import ./obj { Name }
import ./scale { Scale }
import ./space { Triangle }

pub data Part { name: Name, model: Model }

// Elsewhere, a part is known by its position in this list.
pub type Assembly { pub readonly parts: List<Part> }

pub data BadPart { name: Name, reason: BadModel }

pub BadPart is Shown {
  fn text(self) -> Text { "part {@name.utf8_lossy()}: {@reason}" }
}

// Each part is checked alone, so different parts may overlap, share faces or be exact copies.
pub fn Assembly.new(take listed: Map<Name, List<Triangle>>) -> Assembly {
  if listed.is_empty() { fail BadModel.no_triangles }
  var parts = List<Part>()
  for name, triangles in take listed {
    model = Model(triangles) catch reason { fail BadPart { name, reason } }
    parts.push(Part { name, model })
  }

  Assembly { parts }
}

pub fn Assembly.in_steps(self, scale: Scale) -> Assembly {
  Assembly {
    parts: @parts.map(part => Part { name: part.name, model: part.model.in_steps(scale) }),
  }
}
