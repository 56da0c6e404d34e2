test "a thickness between two rows gets the thicker row's soak" {
  soaks = parse("# mm minutes\r\n6 30\r\n\r\n12\t60  # most cups\r\n13 60\r\n25 120")
  expect soaks.soak_for(1) == 30m
  expect soaks.soak_for(6) == 30m
  expect soaks.soak_for(7) == 1h
  expect soaks.soak_for(25) == 2h
  expect soaks.soak_for(26) is none
}

test "a thickness gets its row's cooling time, which is zero in a table of two columns" {
  soaks = parse("6 30 120\n12 60 120  # no shorter\n25 120 600")
  expect soaks.cool_for(each(1, 6, 7, 12)) == 2h
  expect soaks.cool_for(each(13, 25)) == 10h
  expect soaks.cool_for(26) is none
  expect parse("25 120").cool_for(25) == 0s
}

test "a comment doesn't swallow the rows below it when lines end with a carriage return" {
  expect parse("6 30 # beads\r12 60 # cups\r25 120 # vases\r").soak_for(25) == 2h
}

table Ending | text: Str {
  unix       | "\n"
  windows    | "\r\n"
  mac        | "\r"
}

table Remark | text: Str {
  nothing    | ""
  spaces     | " \t"
  note       | " # café"
  old_row    | "#9999 9999"
}

// A line that has a row says how much thicker and longer it is than the row above.
data Line { growth: (u8, u8, u8)?, remark: Remark, ending: Ending }

type Page = List<Line> where it.size <= 30

test "a table is read as it was written, whatever its comments and line endings" (
  page: Page,
  has_cooling: Bool,
) {
  var text = "", rows = List<Row>(), mm = 1, minutes = 1, cooling = 1
  for line in page {
    if line.growth is some((thicker, longer, slower)) {
      mm += Int(thicker) + 1
      minutes += Int(longer)
      cooling += Int(slower)
      text.add(if has_cooling { "{mm} {minutes} {cooling}" } else { "{mm} {minutes}" })
      cool = if has_cooling { 1m * cooling } else { 0s }
      rows.push(Row { up_to: mm, soak: 1m * minutes, cool })
    }

    text.add("{line.remark.text}{line.ending.text}")
  }

  if rows.is_empty() { expect parse(text) fails :no_rows } else { expect parse(text).rows == rows }
}

test "a table with a mistake in it is refused" {
  expect parse(each("", "# nothing\n")) fails :no_rows
  expect parse("6 30\n6 40") fails :not_thicker(2)
  expect parse("12 60\n\n6 90") fails :not_thicker(3)
  expect parse("6 30\n12 29") fails :shorter(2)
  expect parse(each("6 30 120\n12 60", "6 30\n12 60 240")) fails :other_columns(2)
  expect parse("6 30 120\n12 60 119") fails :shorter_cooling(2)
}

test "a row is two or three whole numbers in range" {
  row = each("6", "6 30 1 1", "0 30", "6 0", "-6 30", "6.5 30", "6 1h", "10001 30", "6 1000001")
  expect parse(row) fails :bad_row(1)
  expect parse("10000 1000000").soak_for(10_000) == 1m * 1_000_000
}

test "a cooling time is 1 to 1,000,000 whole minutes" {
  expect parse("6 30 {each("0", "-1", "1.5", "2h", "1000001")}") fails :bad_row(1)
  minutes = each(1, 1_000_000)
  expect parse("6 30 {minutes}").cool_for(6) == 1m * minutes
}

test "a refusal says where the mistake is" {
  (text, message) = each(
    ("# nothing", "it has no rows"),
    (
      "# mm\n6",
      "line 2 isn't millimeters (1 to 10000) and minutes (1 to 1000000) of soak, and optionally of cooling",
    ),
    ("6 30\n\n6 40", "line 3 isn't thicker than the row above it"),
    ("# mm\r\n6 30\r12 29", "line 3 has a shorter soak than the row above it"),
    ("6 30 9\n12 30 8", "line 2 has a shorter cooling time than the row above it"),
    (
      "6 30 9\n12 30",
      "line 2 differs from the row above it: either every row has a cooling time or none does",
    ),
  )
  expect parse(text) fails mistake and "{mistake}" == message
}
