// Which files a sync reads, and in what order.
import ./inbox { Survey }
import ./ledger { Ledger }
import ./twins { Twins }

// The files that have changed, and those whose wait for a twin may be over. They're in the order of
// their paths, except that one which has to wait for a twin's withdrawal comes after that twin.
pub fn files_to_read(ledger: Ledger, survey: Survey, twins: Twins) -> List<Text> {
  claim every name, stamp in survey.files { ledger.has_read(name, stamp) or result.has(name) }
  claim every name in result { survey.files.has(name) }

  changed = survey.files.filter((name, stamp) => ledger.reports.get(name)?.stamp != stamp)
  due = survey.files.keys().filter(name => {
    changed.has(name)
      or (ledger.reports[name].is_waiting
        and twins.in_force(ledger, name).all(twin => changed.has(twin)))
  })

  due.map(name => Place.of(ledger, twins, name)).sorted().map(place => copy place.name)
}

// Places are compared field by field.
data Place {
  sorts_as: Text,  // Its own path, or else that of a later twin which it has to wait for.
  is_new: Bool,    // A report that isn't in force follows the twin whose path it sorts as.
  name: Text,
}

Place is Ordered

fn Place.of(ledger: Ledger, twins: Twins, name: Text) -> Place {
  is_new = ledger.in_force(name) is none
  last_twin = if is_new { twins.in_force(ledger, name).max() } else { none }
  Place { sorts_as: max(name, last_twin else name), is_new, name }
}
