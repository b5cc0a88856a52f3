// Which districts an answer shows as one.
import unicode
import ./contribution { Contribution, Scope, Share }
import ./report

// The TO of each name that was given. A TO has itself.
pub type Merges { pub readonly targets: Map<Text, Text> = Map() }
  // No name is both a FROM and a TO.
  claim every _, to in @targets { @targets.get(to) == to }

pub type Mistake = malformed(value: Text) | from_twice(name: Text) | from_and_to(name: Text)

Mistake is Shown {
  fn text(self) -> LogLine {
    match self {
      :malformed(value) => "--merge needs exactly one =, with a name on each side, but got {value}"
      :from_twice(name) => "--merge has {name} as a FROM twice"
      :from_and_to(name) => "--merge has {name} as both a FROM and a TO"
    }
  }
}

// Each value is FROM=TO, as it was typed.
pub fn Merges.parse(values: [Text]) -> Merges fails Mistake {
  // Every merge that was asked for is made, and no other district is named.
  claim if succeeds {
    (every value in values {
      parse_pair(value) is some((from, to)) and from != to and result.targets.get(from) == to
    })
      and every name, _ in result.targets {
        any value in values {
          parse_pair(value) is some((from, to)) and (name == from or name == to)
        }
      }
  }

  var targets = Map<Text, Text>()
  for value in values {
    (from, to) = parse_pair(value) else fail Mistake.malformed(value)
    if from == to or targets.get(from) == from { fail Mistake.from_and_to(from) }
    if targets.has(from) { fail Mistake.from_twice(from) }
    if targets.has(to) and targets.get(to) != to { fail Mistake.from_and_to(to) }
    targets[from] = to
    targets[to] = to
  }

  Merges { targets }
}

fn parse_pair(value: Str) -> (Text, Text)? {
  (from, some(to)) = value.cut('=') else return none
  if to.has('=') { return none }
  (try parse_name(from), try parse_name(to))
}

fn parse_name(typed: Str) -> Text? {
  name = report.single_spaced(unicode.name_key(typed))
  if name.is_empty() { none } else { name }
}

// It's none unless the district is a FROM or a TO. Old books may have it with odd spaces.
fn Merges.target_of(self, district: Text) -> Text? { @targets.get(report.single_spaced(district)) }

// Whether the total `part` is shown in `total`.
pub spec fn Merges.puts(self, part: Scope, total: Scope) -> Bool {
  total.activity == part.activity
    and if part.district is some(district) and @target_of(district) is some(to) {
      total.district == to
    } else {
      total.district == part.district
    }
}

pub fn Merges.shown_in(self, scope: Scope) -> Scope {
  claim every total: Scope { @puts(scope, total) == (total == result) }

  district = scope.district else return scope
  Scope { ..scope, district: @target_of(district) else district }
}

// Whether the total is of a district that was given as a FROM or a TO.
pub spec fn Merges.names(self, scope: Scope) -> Bool {
  scope.district is some(district) and (@targets.has(district) or @target_of(district) is not none)
}

// A report's part of a merged total is the amounts of all the totals that are shown in it.
pub spec fn Merges.amount(self, contribution: Contribution, scope: Scope) -> Int {
  contribution.shares.keys()
    .sum(part => if @puts(part, scope) { contribution.amount(part) } else { 0 })
}

pub spec fn Merges.includes(
  self,
  contribution: Contribution,
  scope: Scope,
  household: Text,
) -> Bool {
  any part: Scope {
    @puts(part, scope) and contribution.includes(part, household)
  }
}

spec fn is_district(scope: Scope) -> Bool { scope.district is not none and scope.activity is none }

spec fn amount_in_districts(contribution: Contribution) -> Int {
  contribution.shares.entry_list()
    .sum(entry => if is_district(entry.key) { entry.value.amount } else { 0 })
}

// What the report would have added, had it spelled each FROM as its TO.
pub fn Merges.apply(self, take contribution: Contribution) -> Contribution {
  claim every scope: Scope { result.amount(scope) == @amount(old contribution, scope) }
  claim every scope: Scope, household: Text {
    result.includes(scope, household) == @includes(old contribution, scope, household)
  }

  // Rule 13.
  claim amount_in_districts(result) == amount_in_districts(old contribution)

  if @targets.is_empty() {
    prove every scope: Scope { @amount(contribution, scope) == contribution.amount(scope) } by {
      other_totals_are_unchanged(self, contribution, scope)
    }

    prove every scope: Scope, household: Text {
      @includes(contribution, scope, household) == contribution.includes(scope, household)
    } by {
      other_totals_are_unchanged(self, contribution, scope)
    }

    return contribution
  }

  var merged = Contribution {}
  for scope, share in contribution.shares {
    invariant every total: Scope {
      merged.amount(total)
        == contribution.shares.keys().sum(part => if not _rest.has(part) and @puts(part, total) {
          contribution.amount(part)
        } else {
          0
        })
    }

    invariant every total: Scope, household: Text {
      merged.includes(total, household) == any part: Scope {
        not _rest.has(part) and @puts(part, total) and contribution.includes(part, household)
      }
    }

    invariant amount_in_districts(merged)
        + _rest.entry_list()
          .sum(entry => if is_district(entry.key) { entry.value.amount } else { 0 })
      == amount_in_districts(contribution)

    edit joint = merged.shares.get_or_insert(@shown_in(scope), Share {})
    joint.amount += share.amount
    joint.households.add_all(share.households)
  }

  merged
}

// Rule 13.
pub proof fn other_totals_are_unchanged(merges: Merges, contribution: Contribution, scope: Scope) {
  require not merges.names(scope)
  claim merges.amount(contribution, scope) == contribution.amount(scope)
  claim every household: Text {
    merges.includes(contribution, scope, household) == contribution.includes(scope, household)
  }

  prove every part in contribution.shares.keys() { merges.puts(part, scope) == (part == scope) }

  prove contribution.shares.keys()
      .sum(part => if part == scope { contribution.amount(part) } else { 0 })
    == contribution.amount(scope)
}
