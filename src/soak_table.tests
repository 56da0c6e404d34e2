test "a thickness between two rows gets the thicker row's soak" {
  soaks = parse("# mm minutes\r\n6 30\r\n\r\n12\t60  # most cups\r\n13 60\r\n25 120")
  expect soaks.soak_for(1) == 30m
  expect soaks.soak_for(6) == 30m
  expect soaks.soak_for(7) == 1h
  expect soaks.soak_for(25) == 2h
  expect soaks.soak_for(26) is none
}

test "a comment doesn't swallow the rows below it when lines end with a carriage return" {
  expect parse("6 30 # beads\r12 60 # cups\r25 120 # vases\r").soak_for(25) == 2h
}

table Ending | text: Str {
  unix       | "\n"
  windows    | "\r\n"
  mac        | "\r"
}

table Remark | text: Str {
  nothing    | ""
  spaces     | " \t"
  note       | " # café"
  old_row    | "#9999 9999"
}

// A line that has a row says how much thicker and longer it is than the row above.
data Line { growth: (u8, u8)?, remark: Remark, ending: Ending }

type Page = List<Line> where it.size <= 30

test "a table is read as it was written, whatever its comments and line endings" (page: Page) {
  var text = "", rows = List<Row>(), mm = 1, minutes = 1
  for line in page {
    if line.growth is some((thicker, longer)) {
      mm += Int(thicker) + 1
      minutes += Int(longer)
      text.add("{mm} {minutes}")
      rows.push(Row { up_to: mm, soak: 1m * minutes })
    }

    text.add("{line.remark.text}{line.ending.text}")
  }

  if rows.is_empty() { expect parse(text) fails :no_rows } else { expect parse(text).rows == rows }
}

test "a table with a slip in it is refused" {
  expect parse(each("", "# nothing\n")) fails :no_rows
  expect parse("6 30\n6 40") fails :not_thicker(2)
  expect parse("12 60\n\n6 90") fails :not_thicker(3)
  expect parse("6 30\n12 29") fails :shorter(2)
}

test "a row is two whole numbers in range" {
  row = each("6", "6 30 1", "0 30", "6 0", "-6 30", "6.5 30", "6 1h", "10001 30", "6 1000001")
  expect parse(row) fails :bad_row(1)
  expect parse("10000 1000000").soak_for(10_000) == 1m * 1_000_000
}

test "a refusal says where the slip is" {
  (text, message) = each(
    ("# nothing", "it has no rows"),
    ("# mm\n6", "line 2 isn't millimeters (1 to 10000) and minutes (1 to 1000000)"),
    ("6 30\n\n6 40", "line 3 isn't thicker than the row above it"),
    ("# mm\r\n6 30\r12 29", "line 3 has a shorter soak than the row above it"),
  )
  expect parse(text) fails slip and "{slip}" == message
}
