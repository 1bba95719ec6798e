// Telling a type's fields apart, whatever they've been called.
import ./steps { Step }

pub type Part = first | second

// Where a field came from: the name that it was added under, how many fields had been added under
// that name before, and which part it is of each split since.
pub data Origin { added_as: Text, namesakes: Int = 0, parts: List<Part> = [] }

// The origin of the field that has this name after all of these steps.
pub fn Origin.of(field: Str, history: [Step]) -> Origin {
  var name: Text = field, parts = List<Part>()
  for at, step in reverse history {
    if adds(step, name) {
      return Origin { added_as: name, namesakes: history[..at].count(it => adds(it, name)), parts }
    }

    if step is :rename(rename) and rename.to == name { name = rename.field }
    if step is :split(split) and (split.first == name or split.second == name) {
      parts.insert(0, if split.first == name { :first } else { :second })
      name = split.field
    }
  }

  Origin { added_as: name, parts }
}

// Whether this is that field, or was split from it.
pub fn Origin.comes_from(self, source: Origin) -> Bool {
  Origin { ..self, parts: @parts.first_items(source.parts.size) } == source
}

fn adds(step: Step, name: Str) -> Bool { step is :add(add) and add.field == name }
