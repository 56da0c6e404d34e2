test "a command's case and spacing don't matter" {
  expect parse(each("SOAK 12", "soak 12", " Soak \t 012 ")) == :soak(12)
}

test "a line that isn't a request says why" {
  expect parse("") fails :unknown
  expect parse("BAKE 12") fails :unknown
  expect parse([0xff]) fails :unknown
  expect parse("SOAK") fails :usage
  expect parse("SOAK 1 2") fails :usage
  expect parse("SOAK 10001") fails :too_thick
}

test "a thickness is a whole, positive number" {
  expect parse("SOAK {each("0", "-3", "6.5", "6mm", "99999999999999999999")}") fails :bad_thickness
}

test "names and labels are checked" {
  expect parse("PIECE k 12 vase") == :piece(session_key.hash("k"), 12, "vase")
  expect parse("OPEN \u{1b}[2J") fails :bad_name
  expect parse("PIECE k 12 {"a".repeat(41)}") is :mistyped_piece(_, :bad_name)
}

test "a mistyped piece keeps its key and its error" {
  (rest, reason): (Str, Refusal) = each(
    ("", :usage),
    ("12", :usage),
    ("12 vase more", :usage),
    ("6.5 vase", :bad_thickness),
    ("99999999999999999999 vase", :bad_thickness),
    ("10001 vase", :too_thick),
  )
  expect parse("{each("PIECE", " piece")} k {rest}")
    == :mistyped_piece(session_key.hash("k"), reason)
}

test "a name can be in any script" {
  name = each("José", "Jose\u{301}", "O’Brien", "ann_2", "प्रिया", "مريم", "李明", "🔥")
  expect parse("OPEN {name}") is :open(owner) and owner == name
}

// The piece is in the oven already, and the session may have been saved by an earlier build.
test "an invisible character doesn't stop a piece or a takeover" {
  expect parse("PIECE k 12 ❤\u{fe0f}") is :piece(_, _, _)
  expect parse("TAKEOVER t ann\u{200b}") == :steward("t", :take_over("ann\u{200b}"))
}

test "LIST takes one name or none, and any name that TAKEOVER does" {
  expect parse("list") == :list(none)
  expect parse("LIST ann\u{200b}") == :list("ann\u{200b}")
  expect parse("LIST ann bo") fails :usage
  expect parse("LIST {each("a".repeat(41), "\u{1b}[2J")}") fails :bad_name
}

test "a correction has a cycle, a piece's number, and a thickness as SOAK has" {
  expect parse("correct t 3 2 12")
    == :steward("t", :correct(Correction { cycle: 3, number: 2, thickness: 12 }))
  expect parse("CORRECT t {each("two", "-1", "+1", "1.0", "9".repeat(20))} 1 12") fails :wrong_cycle
  expect parse("CORRECT t 1 {each("cup", "-1", "+1", "1.0", "9".repeat(20))} 12") fails :no_piece
  expect parse("CORRECT t 1 1 6.5") fails :bad_thickness
  expect parse("CORRECT t 1 1 10001") fails :too_thick
}

test "a correction's number is checked first, then its cycle, and then its thickness" {
  expect parse("CORRECT t two cup 6.5") fails :no_piece
  expect parse("CORRECT t two 1 6.5") fails :wrong_cycle
}

test "a command with a word too many or too few is refused" {
  line = each(
    "STATUS",
    "COOL 12",
    "OPEN ann",
    "CLEAR k",
    "CLOSE k",
    "ADVANCE 1",
    "TAKEOVER t ann",
    "CORRECT t 1 1 12",
    "NEXT t 1",
  )
  expect parse(line) succeeds
  expect parse("{line} more") fails :usage
  if line.cut_last(' ') is (shorter, some(_)) { expect parse(shorter) fails :usage }
}
