// Which month a report is for, and which reports a period takes in.
import time { YearMonth }

const month_size = "2027-01".size

// The month that's written at this position, with no digit directly before or after it.
fn month_at(path: [u8], at: Size) -> YearMonth? {
  if is_digit_at(path, at - 1) or is_digit_at(path, at + month_size) { return none }
  YearMonth.parse(try path.slice(at, at + month_size))
}

fn is_digit_at(path: [u8], at: Int) -> Bool { path.get(at) is some(byte) and byte.is_digit() }

pub type Dating = dated(YearMonth) | no_month | several_months

pub fn dating_of(path: Str) -> Dating {
  claim match result {
    :no_month => every at in 0..path.size { month_at(path, at) is none }
    :dated(month) => {
      (any at in 0..path.size { month_at(path, at) == month })
        and every at in 0..path.size { (month_at(path, at) else month) == month }
    }
    :several_months => any first in 0..path.size, second in 0..path.size {
      month_at(path, first) is some(one) and month_at(path, second) is some(other) and one != other
    }
  }

  var dating = Dating.no_month
  for at in 0..path.size {
    month = month_at(path, at) else continue
    if dating is :dated(earlier) and earlier != month { return :several_months }
    dating = :dated(month)
  }

  dating
}

// Both months are included, and an end that's none is open.
pub data Period { from: YearMonth? = none, to: YearMonth? = none }

pub fn Period.is_all_time(self) -> Bool { @from is none and @to is none }

pub fn Period.ends_before_it_begins(self) -> Bool {
  @from is some(first) and @to is some(last) and last < first
}

fn Period.spans(self, month: YearMonth) -> Bool { (@from else month) <= month <= (@to else month) }

// Whether a report with this path counts in the period.
pub fn Period.includes(self, path: Str) -> Bool {
  if dating_of(path) is :dated(month) { @spans(month) } else { @is_all_time() }
}

// Whether the path has a month that's outside the period. An undated one might belong in any.
pub fn Period.rules_out(self, path: Str) -> Bool {
  dating_of(path) is :dated(month) and not @spans(month)
}

// Two periods that follow one another never count a report twice, or lose one between them.
pub proof fn periods_divide_reports(earlier: Period, later: Period, path: Str) {
  require earlier.from is not none and not earlier.ends_before_it_begins()
  require not later.ends_before_it_begins()
  require earlier.to is some(end)
    and later.from is some(start)
    and start.year * 12 + start.month == end.year * 12 + end.month + 1

  claim not (earlier.includes(path) and later.includes(path))
  claim Period { from: earlier.from, to: later.to }.includes(path)
    == (earlier.includes(path) or later.includes(path))
}
