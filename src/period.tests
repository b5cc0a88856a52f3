fn month(text: Str) -> YearMonth { YearMonth.parse(text) else panic("it's a month") }

test "a month can be anywhere in a path, and can be repeated" {
  path = each(
    "north/2027-01.csv",
    "2027-01-31/north.csv",
    "2027-01",
    "2027-01/north 2027-01.csv",
    "2026-2027-01.csv",
    "x2027-01x.csv",
    "é2027-01é/2027-13.csv",
    "2027-01/12027-02.csv",
  )

  expect dating_of(path) == :dated(month("2027-01"))
}

test "a month is only four digits, a hyphen and 01 to 12, with no digit beside it" {
  text = each(
    "",
    "2027",
    "2027-1",
    "2027-00",
    "2027-13",
    "027-01",
    "12027-01",
    "2027-011",
    "202701",
    "2027/01",
    "2027_01",
    "2027–01",
    "+027-01",
    "2027-+1",
    "2_27-01",
    "٢٠٢٧-٠١",
  )

  expect dating_of("north/{text}.csv") == :no_month
}

test "two different months leave a path undated, whatever follows" {
  path = each("2027-01 to 2027-02.csv", "2027-01/2026-01.csv", "2027-01-2027-02-2027-02.csv")
  expect dating_of(path) == :several_months
}

test "any four digits are a year" {
  text = each("0000-01", "2026-12", "2027-01", "9999-12")
  expect dating_of("{text}.csv") is :dated(found) and "{found}" == text
}

const paths: List<Text> = ["2026-11", "2026-12", "2027-01", "2027-02", "jan"]

fn included_in(period: Period) -> List<Text> { paths.filter(path => period.includes(path)) }

test "a period includes both its ends, and only all time includes an undated report" {
  (from, to) = (month("2026-12"), month("2027-01"))
  expect included_in(Period { from, to }) == ["2026-12", "2027-01"]
  expect included_in(Period { from: to, to }) == ["2027-01"]
  expect included_in(Period { from }) == ["2026-12", "2027-01", "2027-02"]
  expect included_in(Period { to }) == ["2026-11", "2026-12", "2027-01"]
  expect included_in(Period {}) == paths
  expect paths.filter(path => Period { from, to }.rules_out(path)) == ["2026-11", "2027-02"]
}

test "a period can be a single month, but can't run backward" {
  (december, january) = (month("2026-12"), month("2027-01"))
  expect not Period { from: january, to: january }.ends_before_it_begins()
  expect Period { from: january, to: december }.ends_before_it_begins()
}
