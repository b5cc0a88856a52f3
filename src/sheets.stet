// What the published sheets and the answers to questions have in common.
import csv
import io
import ./totals { Figures }

// Names come from the field, so they're kept from running as formulas.
pub fn new_sheet(header: [Text]) -> csv.Writer {
  var sheet = csv.Writer.for_people(',', line_ending: :lf)
  sheet.write_row(header)
  sheet
}

pub fn before_and_after(before: Figures, after: Figures) -> List<Text> {
  ["{before.amount}", "{after.amount}", "{before.households}", "{after.households}"]
}

// Returns none if it's missing.
pub fn read_sheet(path: Path) -> List<u8>? {
  io.read(path) catch io.Error { reason: :missing, .. } { none }
}
