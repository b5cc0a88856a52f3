test "names are read as they are in a report, and several may go to one" {
  merges = Merges.parse([" SEGOU = Se\u{301}gou", "Segou\u{a0} Ville=SÉGOU\u{3000}", "b=a"])
  expect merges.targets == Map.of_pairs([
    ("segou", "ségou"),
    ("segou ville", "ségou"),
    ("ségou", "ségou"),
    ("b", "a"),
    ("a", "a"),
  ])
}

test "a value has exactly one =, with a name on each side" {
  value = each("", "a", "=", "a=", "=b", " =b", "a=\u{a0}", "a==b", "a=b=c", "a=b=", "=a=b")
  expect Merges.parse(["x=y", value]) fails Mistake.malformed(value)
}

test "a name can't be a FROM twice, even with the same TO" {
  expect Merges.parse(["a=b", each("A=c", "a=b")]) fails Mistake.from_twice("a")
}

test "a name can't be a FROM and a TO, in either order" {
  expect Merges.parse(["a=b", "B=c"]) fails Mistake.from_and_to("b")
  expect Merges.parse(["b=c", "a=B"]) fails Mistake.from_and_to("b")
  expect Merges.parse(["a=b", "b=a"]) fails Mistake.from_and_to("b")
  expect Merges.parse(["a b=A  B"]) fails Mistake.from_and_to("a b")
}
