// Which districts an answer shows as one.
import unicode
import ./contribution { Contribution, Scope, Share }
import ./report

// The TO of each name that was given. A TO has itself.
pub type Merges { pub readonly targets: Map<Text, Text> = Map() }

pub type Mistake = malformed(value: Text) | from_twice(name: Text) | from_and_to(name: Text)

Mistake is Shown {
  fn text(self) -> LogLine {
    match self {
      :malformed(value) => "--merge needs exactly one =, with a name on each side, but got {value}"
      :from_twice(name) => "--merge has {name} as a FROM twice"
      :from_and_to(name) => "--merge has {name} as both a FROM and a TO"
    }
  }
}

// Each value is FROM=TO, as it was typed.
pub fn Merges.parse(values: [Text]) -> Merges fails Mistake {
  var targets = Map<Text, Text>()
  for value in values {
    (from, to) = parse_pair(value) else fail Mistake.malformed(value)
    if from == to or targets.get(from) == from { fail Mistake.from_and_to(from) }
    if targets.has(from) { fail Mistake.from_twice(from) }
    if targets.has(to) and targets.get(to) != to { fail Mistake.from_and_to(to) }
    targets[from] = to
    targets[to] = to
  }

  Merges { targets }
}

fn parse_pair(value: Str) -> (Text, Text)? {
  (from, some(to)) = value.cut('=') else return none
  if to.has('=') { return none }
  (try parse_name(from), try parse_name(to))
}

fn parse_name(typed: Str) -> Text? {
  name = report.single_spaced(unicode.name_key(typed))
  if name.is_empty() { none } else { name }
}

// The total that this one is shown in. Old books may have counted a district with odd spaces.
pub fn Merges.shown_in(self, scope: Scope) -> Scope {
  district = scope.district else return scope
  target = @targets.get(report.single_spaced(district)) else return scope
  Scope { ..scope, district: target }
}

// What the report would have added, had it spelled each FROM as its TO.
pub fn Merges.apply(self, take contribution: Contribution) -> Contribution {
  if @targets.is_empty() { return contribution }
  var merged = Contribution {}
  for scope, share in contribution.shares {
    edit joint = merged.shares.get_or_insert(@shown_in(scope), Share {})
    joint.amount += share.amount
    joint.households.add_all(share.households)
  }

  merged
}
