const head = "district,activity,household,amount\n"

fn refusal(text: [u8]) -> Text {
  _ = parse(text) catch problem { return "{problem}" }
  "accepted"
}

test "a report's rows are read" {
  expect parse("{head}North,food,HH-1,30\nEnd,\"Seeds, tools\",HH-2,0\nEND,,2,30\n") == :report([
    Row { district: "north", activity: "food", household: "hh-1", amount: 30 },
    Row { district: "end", activity: "seeds, tools", household: "hh-2", amount: 0 },
  ])
  expect parse("{head}END,,0,0") == :report([])
}

test "a spreadsheet's byte-order mark, line endings and blank rows don't matter" {
  expect parse(
    "\u{feff}District,Activity,Household,Amount\r\n,,,\r\na,b,c, 1\r\nend,,1,1\r\n,,,\r\n"
  ) == parse("{head}a,b,c,1\nEND,,1,1\n")
}

test "a name has one spelling" {
  expect parse("{head} SÉGOU ,Food,\u{a0}hh-1,1\nEND,,1,1")
    == parse("{head}Se\u{301}gou,food,HH-1,1\nEND,,1,1")
}

// Unicode's category Zs, written out.
const spaces = "\u{20}\u{a0}\u{1680}\u{2000}\u{2001}\u{2002}\u{2003}\u{2004}\u{2005}\u{2006}"
  + "\u{2007}\u{2008}\u{2009}\u{200a}\u{202f}\u{205f}\u{3000}"

// A run of one or more spaces of any kinds.
data Gap { first: u8, more: List<u8> }

fn Gap.text(self) -> Text {
  kinds = spaces.char_list()
  ([@first] + @more).map(kind => "{kinds[Int(kind) % kinds.size]}").join("")
}

test "a name is its words with one space between them, however the spaces were typed" (
  margin: Gap,
  gaps: List<Gap>,
) {
  var typed = "{margin.text()}É", plain = "é"
  for number, gap in gaps {
    typed.add("{gap.text()}W{number}")
    plain.add(" w{number}")
  }

  cell = "{typed}{margin.text()}"
  expect parse("{head}{cell},{cell},{cell},1\nEND,,1,1")
    == :report([Row { district: plain, activity: plain, household: plain, amount: 1 }])
}

test "nothing but a space stands for a space" {
  for number in 0..=0x10ffff {
    char = Char.of(u32(number)) else continue
    is_space = spaces.contains("{char}")
    if is_space or char.is_space() or number < 0x3100 or unicode.is_default_ignorable(char) {
      name = parse_name("hh {char} 1") catch _ { "" }
      expect (name == "hh 1") == is_space
    }
  }
}

test "a withdrawal is the word alone" {
  expect parse(each("WITHDRAWN", "withdrawn\n", "\u{feff}WITHDRAWN,,,\r\n")) == :withdrawal
  expect parse(each("", "WITHDRAW", "WITHDRAWN\n{head}END,,0,0\n")) fails Problem(_)
}

test "each mistake is named" {
  expect refusal([0xff]) == "it isn't UTF-8"
  expect refusal("a,b,c,d\n") == "it doesn't begin with district,activity,household,amount"
  expect refusal("{head}a,\"b,c,1\n") == "line 2: a quote isn't closed"
  expect refusal("{head}a,b,1\n") == "line 2: expected four cells"
  expect refusal("{head}a, ,c,1\n") == "line 2: the district, activity or household is blank"
  expect refusal("{head}a,b,c,1\n") == "it has no END row, so it may have been cut short"
  expect refusal("{head}a,b,c,1\nEND,,2,1")
    == "line 3: the END row doesn't match the number of rows"
  expect refusal("{head}a,b,c,1\nEND,,1,2")
    == "line 3: the END row doesn't match the sum of the amounts"
  expect refusal("{head}END,,0,0\na,b,c,1") == "line 3: there's more after the END row"
}

test "an amount is a whole number that fits" {
  amount = each("", "-1", "+1", "1.5", "1e3", "9223372036854775808")
  expect parse("{head}a,b,c,{amount}\nEND,,1,{amount}") fails Problem.bad_row(2, :bad_amount)
}

test "a sum that overflows is refused" {
  largest = "a,b,c,{Int.max_value()}\n"
  expect parse("{head}{largest}{largest}a,b,c,2\nEND,,3,0") fails Problem.bad_row(5, :wrong_sum)
}

test "no name can be blank" {
  row = each(" ,b,c", "a, ,c", "a,b, ", "a,b,\u{a0}")
  expect parse("{head}{row},1\nEND,,1,1") fails Problem.bad_row(2, :blank_name)
}

test "a name can't hide a character" {
  hidden = each("\u{0}", "\u{1b}", "\u{200b}", "\u{202e}", "\t", "\n")
  row = each("NAME,b,c", "a,NAME,c", "a,b,NAME").replace("NAME", "\"c{hidden}d\"")
  expect parse("{head}{row},1\nEND,,1,1") fails Problem.bad_row(2, :unprintable_name)
  expect refusal("{head}ශ්\u{200d}රී,b,c,1\nEND,,1,1") == "accepted"
  expect refusal("{head}കണ്ണൂര്\u{200d},CD\u{200c}ها,c,1\nEND,,1,1") == "accepted"
  expect refusal("{head}قلعه\u{200c}نو,b,c,1\nEND,,1,1") == "accepted"
}

test "a stray joiner doesn't make one household two, or stand for a name" {
  row = each("north,food,HH-1\u{200c}", "\u{200d},food,HH-2")
  expect parse("{head}north,food,HH-1,1\n{row},1\nEND,,2,2") fails Problem.bad_row(
    3,
    :unprintable_name,
  )
}

test "no invisible character makes another code of one in Latin letters or digits" {
  code = each("hh-1", "sé7", "۱۲۳", "")
  for number in 0..=0x10ffff {
    char = Char.of(u32(number)) else continue
    if unicode.category(char) is not :control and not unicode.is_default_ignorable(char) {
      continue
    }

    for at in unicode.char_indices(code).map(place => place.0) + [code.size] {
      name = parse_name("{code[..at]}{char}{code[at..]}") catch _ { continue }
      expect name == code
    }
  }
}

table Cell | text: Str {
  plain    | "a"
  end      | "END"
  digits   | "1"
  quoted   | "\"x,\"\"y\""
  accented | "é"
}

test "a report that's cut short anywhere is refused" (rows: List<(Cell, Cell, Cell, u8)>) {
  var text: Text = head
  for (district, activity, household, amount) in rows.first_items(12) {
    text.add("{district.text},{activity.text},{household.text},{amount}\n")
  }

  text.add("END,,{min(rows.size, 12)},{rows.first_items(12).sum(row => Int(row.3))}")
  expect refusal(text) == "accepted"
  for size in 0..text.size { expect refusal(text.bytes[..size]) != "accepted" }
}

test "a damaged byte never causes a panic" (position: u8, byte: u8) {
  var text = copy "{head}\"a,b\",é,c,10\nEND,,1,10\n".bytes
  text[Int(position) % text.size] = byte
  _ = refusal(text)
}

// Only compiles for a type that holds no text and no list.
fn is_plain<T: Plain>(_value: T) -> Bool { true }

test "a problem has no room for a household's code" { expect is_plain(Problem.not_utf8) }
