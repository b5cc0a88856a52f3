// A slow, plain keeper, written from the spec's words. It recounts everything after each change,
// and uses none of the program's code.

pub type District = east | north | south
pub type Activity = food | water
pub type Household = h1 | h2 | h3
pub data Aid { district: District, activity: Activity, household: Household, amount: u8 }

pub fn Aid.line(self) -> Text {
  "{@district.name},{@activity.name},{@household.name},{@amount}"
}

pub type Trouble = refused | missing | stray_copy | nothing_to_withdraw

// A report's rows before and after one revision. They're none while it isn't in force.
pub data Revised { name: Text, before: List<Aid>?, after: List<Aid>? }

pub type Model {
  pub readonly accepted: Map<Text, List<Aid>> = Map(),
  pub readonly troubles: Map<Text, Trouble> = Map(),
  // The valid files that arrived while a twin was in force.
  pub readonly waiting: Map<Text, List<Aid>> = Map(),
  pub readonly history: List<Revised> = [],
  // The rows of revisions.csv, without their times and copies.
  pub readonly revisions: List<Text> = [],
}

pub fn Model.new() -> Model { Model {} }

data Tally { label: Text, amount: Int, households: Int }

fn Model.recount(self) -> List<Tally> {
  everything = @accepted.values().flat_map(rows => copy rows)
  var tallies = List<Tally>()
  for district in ["", "east", "north", "south"] {
    for activity in ["", "food", "water"] {
      rows = everything.filter(aid => {
        (district == "" or district == aid.district.name)
          and (activity == "" or activity == aid.activity.name)
      })

      tallies.push(Tally {
        label: "{kind(district != "", activity != "")},{district},{activity}",
        amount: rows.sum(aid => Int(aid.amount)),
        households: Household.all.count(household => rows.any(aid => aid.household == household)),
      })
    }
  }

  tallies
}

table kind(has_district: Bool, has_activity: Bool) -> Str {
  false | false => "overall"
  true  | false => "district"
  false | true  => "activity"
  true  | true  => "district and activity"
}

pub fn Model.figures(self) -> Text {
  var text = "total,district,activity,amount,households\n"
  for index, tally in @recount() {
    if index == 0 or tally.households > 0 {
      text.add("{tally.label},{tally.amount},{tally.households}\n")
    }
  }

  text
}

pub fn Model.needs_attention(self) -> Bool { not @troubles.is_empty() or not @waiting.is_empty() }

// Each report that has ever been counted, or has a problem now.
pub fn Model.listed(self) -> List<Text> {
  counted = @history.map(revised => copy revised.name)
  Set.of(counted + @troubles.keys() + @waiting.keys()).keys().sorted()
}

fn is_copy(name: Str) -> Bool { name.ends_with(" (1).csv") }

pub fn Model.twin_in_force(self, name: Str) -> Text? {
  @accepted.keys().first_where(other => other != name and other.equals_no_case_ascii(name))
}

// A sync has come as far as this path, so any report up to there that needn't wait comes in.
pub fn Model.reach(edit self, path: Str) {
  for name in @waiting.keys().sorted() {
    if name <= path { @accept(name, @waiting[name]) }
  }
}

pub fn Model.refuse(edit self, name: Str) {
  @waiting.swap_remove(name)
  @troubles[name] = if is_copy(name) { :stray_copy } else { :refused }
}

pub fn Model.lose(edit self, name: Str) {
  @waiting.swap_remove(name)
  if @accepted.has(name) { @troubles[name] = :missing } else { @troubles.swap_remove(name) }
}

// `rows` is none for a withdrawal.
pub fn Model.accept(edit self, name: Str, rows: List<Aid>?) {
  @waiting.swap_remove(name)
  if is_copy(name) and rows is not none { return @refuse(name) }
  if rows is none and not @history.any(revised => revised.name == name) {
    @troubles[name] = :nothing_to_withdraw
    return
  }

  @troubles.swap_remove(name)
  if @accepted.get(name) == rows { return }
  if rows is some(report) and @twin_in_force(name) is not none {
    @waiting[name] = report
    return
  }

  action = if rows is none {
    "withdrawn"
  } else if @accepted.has(name) {
    "corrected"
  } else {
    "added"
  }

  @history.push(Revised { name, before: @accepted.get(name), after: rows })
  before = @recount()
  if rows is some(report) { @accepted[name] = report } else { @accepted.swap_remove(name) }
  cause = "{@history.size},{name},{action}"
  after = @recount()
  if before == after { @revisions.push("{cause},,,,,,,") }
  for index, was in before {
    now = after[index]
    if now == was { continue }
    @revisions.push(
      "{cause},{now.label},{was.amount},{now.amount},{was.households},{now.households}"
    )
  }
}

// A fresh start from those of these reports that were in force just after a revision.
fn Model.as_of(self, revision: Int, names: [Text]) -> Model {
  var then = Model {}
  for name in names {
    if @history[..revision].last_where(revised => revised.name == name)?.after is some(rows) {
      then.accepted[name] = rows
    }
  }

  then
}

// The same history, had every office written `to` for each of the districts `from`.
pub fn Model.respelled(self, from: [District], to: District) -> Model {
  Model {
    history: @history.map(revised => Revised {
      name: revised.name,
      before: revised.before.map(rows => respell(rows, from, to)),
      after: revised.after.map(rows => respell(rows, from, to)),
    }),
  }
}

fn respell(rows: [Aid], from: [District], to: District) -> List<Aid> {
  rows.map(aid => Aid { ..aid, district: if from.has(aid.district) { to } else { aid.district } })
}

pub fn Model.was_in_force(self, revision: Int, name: Str) -> Bool {
  @as_of(revision, [name]).accepted.has(name)
}

// What `figures` prints for a period that includes these reports.
pub fn Model.period_figures(self, revision: Int, names: [Text]) -> Text {
  lines = @as_of(revision, names).figures().lines()
  "{lines[0]},revision\n" + lines[1..].map(line => "{line},{revision}\n").join("")
}

// The rows that `why` prints. A district or an activity that's "" stands for them all.
pub fn Model.why(self, since: Int, names: [Text], district: Str, activity: Str) -> List<Text> {
  label = "{kind(district != "", activity != "")},{district},{activity}"
  var rows = List<Text>()
  for revision in since + 1..=@history.size {
    was = @as_of(revision - 1, names).tally(label)
    now = @as_of(revision, names).tally(label)
    if now == was { continue }
    Revised { name, before, after } = @history[revision - 1]
    action = if after is none {
      "withdrawn"
    } else if before is none {
      "added"
    } else {
      "corrected"
    }

    rows.push(
      "{revision},{name},{action},{was.amount},{now.amount},{was.households},{now.households}"
    )
  }

  rows
}

fn Model.tally(self, label: Str) -> Tally {
  @recount().first_where(tally => tally.label == label) else panic("every total is counted")
}

pub fn Model.has_ever_had(self, name: Str) -> Bool {
  @history.any(revised => {
    revised.after is some(rows)
      and rows.any(aid => aid.district.name == name or aid.activity.name == name)
  })
}
