test "a name is one word that's safe to show" {
  expect is_name("José") and is_name("a".repeat(40))
  expect not is_name(each("", "a b", "a\u{a0}b", "\u{1b}[2J", "a\u{202e}b", "a".repeat(41)))
}
