// Paths that differ only in case, or in how their accents are encoded. They're taken for one report
// that was sent twice.
import unicode
import ./ledger { Ledger }

// The slashes keep `name_key` from trimming spaces, which do tell two paths apart.
fn key_of(path: Str) -> Text { unicode.name_key("/{path}/") }

pub spec fn are_twins(one: Text, other: Text) -> Bool {
  one != other and key_of(one) == key_of(other)
}

pub spec fn has_twin_in_force(ledger: Ledger, path: Text) -> Bool {
  any other: Text {
    are_twins(path, other) and ledger.in_force(other) is not none
  }
}

// Whether any twins that are both in force `after` were so `before`.
pub spec fn adds_no_twins(before: Ledger, after: Ledger) -> Bool {
  every one: Text, other: Text {
    if are_twins(one, other)
        and after.in_force(one) is not none
        and after.in_force(other) is not none {
      before.in_force(one) is not none and before.in_force(other) is not none
    }
  }
}

// Finds a path's twins without going through every report.
pub type Twins { by_key: Map<Text, List<Text>> = Map() }
  claim every key, paths in @by_key {
    every path in paths { key_of(path) == key }
  }

pub spec fn Twins.knows(self, path: Text) -> Bool {
  @by_key.get(key_of(path)) is some(paths) and paths.has(path)
}

pub spec fn Twins.covers(self, ledger: Ledger) -> Bool {
  every path: Text { ledger.in_force(path) is none or @knows(path) }
}

pub fn Twins.among(paths: [Text]) -> Twins {
  claim every path in paths { result.knows(path) }

  var by_key = Map<Text, List<Text>>()
  for path in paths { by_key.get_or_insert(key_of(path), []).push_unique(path) }
  Twins { by_key }
}

// Only old books can have more than one.
pub fn Twins.in_force(self, ledger: Ledger, path: Str) -> List<Text> {
  claim every twin in result { are_twins(path, twin) and ledger.in_force(twin) is not none }
  claim if @covers(ledger) { result.is_empty() == not has_twin_in_force(ledger, path) }

  alike = @by_key.get(key_of(path)) else return []
  alike.filter(other => other != path and ledger.in_force(other) is not none)
}
