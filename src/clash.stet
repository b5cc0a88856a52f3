// A path that would count some report a second time, whatever its file says.
import ./inbox { is_numbered_copy }

pub type Clash = numbered_copy | twin(path: Text)

// Rule 8. `twin` is in force, if the report has such a twin.
pub fn Clash.of(name: Str, twin: Text?) -> Clash? {
  if is_numbered_copy(name) { :numbered_copy } else { twin.map(path => Clash.twin(path)) }
}

const looks_like_a_copy = "it looks like a copy: overwrite the original with it, or rename it"

// What to say of a report that it keeps from coming into force.
pub fn Clash.while_kept_out(self) -> Text {
  match self {
    :numbered_copy => looks_like_a_copy
    :twin(path) => {
      "its twin {path} is in force, under a path that differs only in case or in how accents are "
        + "encoded: move this file over that one, or overwrite that one with the word WITHDRAWN"
    }
  }
}

// What to say of a report that an earlier release let in.
pub fn Clash.while_in_force(self) -> Text {
  match self {
    :numbered_copy => looks_like_a_copy
    :twin(path) => {
      "its twin {path} is counted too, under a path that differs only in case or in how accents "
        + "are encoded: overwrite one of them with the word WITHDRAWN"
    }
  }
}
