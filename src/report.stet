// The format of a field report:
//
//     district,activity,household,amount
//     North,food,HH-1,30
//     North,water,HH-2,5
//     END,,2,35
//
// The closing row has the number of rows and the sum of their amounts, so a file that was cut short
// anywhere is refused.
import csv
import unicode

// Names are single-spaced and in the form of `unicode.name_key`, so each has only one spelling.
pub data Row { district: Text, activity: Text, household: Text, amount: Amount }
pub type Amount = Int where it >= 0

// What a field office can send.
pub type Submission = report(List<Row>) | withdrawal

// Problems are published, so none of them quotes the report, which holds household codes.
pub type Problem =
  | not_utf8
  | not_csv(csv.ParseError)
  | wrong_header
  | bad_row(line: Int, fault: RowFault)
  | no_closing_row

pub table RowFault | message: Str {
  cell_count       | "expected four cells"
  blank_name       | "the district, activity or household is blank"
  unprintable_name | "a name has a control character or an invisible one"
  bad_amount       | "the amount isn't a whole number from 0 to 2^63 - 1"
  wrong_count      | "the END row doesn't match the number of rows"
  wrong_sum        | "the END row doesn't match the sum of the amounts"
  after_end        | "there's more after the END row"
}

Problem is Shown {
  fn text(self) -> Text {
    match self {
      :not_utf8 => "it isn't UTF-8"
      :not_csv(error) => "line {error.line}: {error.kind.message()}"
      :wrong_header => "it doesn't begin with {header.join(",")}"
      :bad_row(line, fault) => "line {line}: {fault.message}"
      :no_closing_row => "it has no END row, so it may have been cut short"
    }
  }
}

const header: List<Text> = ["district", "activity", "household", "amount"]
const padding = ascii_set(", \t\r\n")

pub fn parse(contents: [u8]) -> Submission fails Problem {
  // Rule 3. Rows are only accepted once an END row has vouched for just those rows.
  claim if succeeds and result is :report(rows) { check_controls(rows) returned _ }

  // Nor is a file that's empty, cut short or invalid ever taken for a withdrawal.
  claim if succeeds {
    (result is :withdrawal) == (contents.utf8() is some(whole) and is_withdrawal(whole))
  }

  text = contents.utf8() else fail Problem.not_utf8
  if is_withdrawal(text) { return :withdrawal }

  var reader = csv.reader(text, ',')
  reader.max_cells = header.size
  if not next_row(edit reader) { fail Problem.no_closing_row }
  if reader.row.map(cell => unicode.name_key(cell)) != header { fail Problem.wrong_header }

  var rows = List<Row>()
  while next_row(edit reader) {
    [district, activity, household, amount] =
      reader.row else fail Problem.bad_row(reader.line, :cell_count)

    // Other rows have an activity, so a district can be called End.
    if activity.is_blank() and district.trim().equals_no_case_ascii("end") {
      check_controls(rows, household, amount) catch e { fail Problem.bad_row(reader.line, e) }
      if next_row(edit reader) { fail Problem.bad_row(reader.line, :after_end) }
      return :report(rows)
    }

    row = parse_row(district, activity, household, amount) catch e {
      fail Problem.bad_row(reader.line, e)
    }

    rows.push(row)
  }

  fail Problem.no_closing_row
}

// A spreadsheet may save the word with a byte-order mark before it, and empty cells after it.
fn is_withdrawal(text: Str) -> Bool {
  text.trim_prefix("\u{feff}").trim_chars(padding).equals_no_case_ascii("withdrawn")
}

// Skips the rows of empty cells that a spreadsheet saves for its blank rows.
fn next_row(edit reader: csv.Reader) -> Bool fails Problem {
  loop {
    has_row = reader.next() catch e { fail Problem.not_csv(e) }
    if not has_row { return false }
    if reader.row.any(cell => not cell.is_blank()) { return true }
  }
}

fn parse_row(district: Str, activity: Str, household: Str, amount: Str) -> Row fails RowFault {
  Row {
    district: parse_name(district),
    activity: parse_name(activity),
    household: parse_name(household),
    amount: parse_number(amount) else fail RowFault.bad_amount,
  }
}

fn parse_name(cell: Str) -> Text fails RowFault {
  name = unicode.name_key(cell)
  if name.is_empty() { fail RowFault.blank_name }
  if hides_a_character(name) { fail RowFault.unprintable_name }
  if has_odd_spaces(name) { single_spaced(name) } else { name }
}

// Whether it has two spaces in a row, or one of another kind, such as a no-break space.
pub fn has_odd_spaces(name: Str) -> Bool {
  name.contains("  ") or name.chars.any(char => char > '\u{7f}' and is_space_separator(char))
}

pub fn single_spaced(name: Str) -> Text {
  var spaced = ""
  for char in name.chars {
    if not is_space_separator(char) {
      spaced.push_char(char)
    } else if not spaced.ends_with(" ") {
      spaced.push(' ')
    }
  }

  spaced
}

fn is_space_separator(char: Char) -> Bool { unicode.category(char) is :space_separator }

// An invisible character would make one household look like two. Persian and the Indic scripts
// can't be spelled without the two joiners, so those are allowed beside such a script's letters.
fn hides_a_character(name: Str) -> Bool {
  if not name.chars.any(char => is_unprintable(char)) { return false }
  chars = name.char_list()
  for at, char in chars {
    is_needed = char is '\u{200c}' | '\u{200d}'
      and (may_join(chars.get(at - 1)) or may_join(chars.get(at + 1)))
    if is_unprintable(char) and not is_needed { return true }
  }

  false
}

fn is_unprintable(char: Char) -> Bool {
  char.is_unsafe_to_print() or unicode.is_default_ignorable(char)
}

// Whether it's a letter of a script with no capitals, or a mark such as a vowel sign.
fn may_join(neighbor: Char?) -> Bool {
  char = neighbor else return false
  unicode.category(char) is :other_letter | :modifier_letter | :nonspacing_mark | :spacing_mark
}

fn parse_number(cell: Str) -> Amount? { Amount.of(try cell.trim().parse_digits(10)) }

fn check_controls(rows: [Row], count: Str, sum: Str) fails RowFault {
  claim succeeds
    == (parse_number(count) is some(stated_count)
      and stated_count == rows.size
      and parse_number(sum) is some(stated_sum)
      and stated_sum == rows.sum(row => row.amount))

  if parse_number(count) != rows.size { fail RowFault.wrong_count }
  if parse_number(sum) is not some(stated) or stated != rows.sum(row => i128(row.amount)) {
    fail RowFault.wrong_sum
  }
}
