// A model in parts, each of which is closed by itself.
import ./closed { is_closed }
import ./fill
import ./model { BadModel, Model }
import ./obj { Faces, Name }
import ./piece { has_doubled_piece }
import ./scale { Scale }
import ./space { Triangle }

pub data Part { name: Name, model: Model }

// Elsewhere, a part is known by its position in this list.
pub type Assembly { pub readonly parts: List<Part> }

pub data BadPart { name: Name, reason: BadModel }

pub BadPart is Shown {
  fn text(self) -> Text { "part {@name.utf8_lossy()}: {@reason}" }
}

spec fn is_sound(triangles: [Triangle]) -> Bool {
  triangles.size > 0 and is_closed(triangles) and not has_doubled_piece(triangles)
}

// Each part is checked alone, so different parts may overlap, share faces or be exact copies.
pub fn Assembly.new(take listed: Faces) -> Assembly {
  spec entries = (old listed).entry_list()
  claim succeeds == (entries.size > 0 and every entry in entries { is_sound(entry.value) })
  claim if succeeds {
    result.parts.size == entries.size and every at, part in result.parts {
      part.name == entries[at].key and part.model.triangles == entries[at].value
    }
  }

  // A refusal names the first bad part.
  claim if fails BadPart(bad) {
    entries.first_where(entry => not is_sound(entry.value))?.key == bad.name
  }

  if listed.is_empty() { fail BadModel.no_triangles }
  var parts = List<Part>()
  for name, triangles in take listed {
    invariant every at, part in parts {
      part.name == entries[at].key
        and part.model.triangles == entries[at].value
        and is_sound(entries[at].value)
    }

    model = Model(triangles) catch reason { fail BadPart { name, reason } }
    parts.push(Part { name, model })
  }

  Assembly { parts }
}

pub fn Assembly.in_steps(self, scale: Scale) -> Assembly {
  claim if succeeds { fill.are_scaled(result.parts, @parts, scale.steps_per_unit) }
  claim if succeeds {
    every at, part in @parts { result.parts[at].name == part.name }
  }

  Assembly {
    parts: @parts.map(part => Part { name: part.name, model: part.model.in_steps(scale) }),
  }
}
