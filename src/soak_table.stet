// The studio's table, which gives a piece's soak and its cooling time from its thickness.
must not panic

pub const max_thickness_mm = 10_000
const max_minutes = 1_000_000  // Nearly two years. Thick castings do soak for weeks.

pub type Millimeters = Int where 1 <= it <= max_thickness_mm
type Minutes = Int where 1 <= it <= max_minutes

// A piece that is at most this thick needs these times. `cool` is zero in a table of two columns.
pub data Row { up_to: Millimeters, soak: Duration, cool: Duration }

pub type SoakTable { pub readonly rows: List<Row> }
  // Each row is thicker than those above it, and soaks at least as long.
  claim every later in 0..@rows.size {
    every earlier in 0..later {
      @rows[earlier].up_to < @rows[later].up_to and @rows[earlier].soak <= @rows[later].soak
    }
  }

  // Either every row has a cooling time or none does, and a thicker row's is never shorter.
  claim every later in 0..@rows.size {
    every earlier in 0..later {
      (@rows[earlier].cool == 0s) == (@rows[later].cool == 0s)
        and @rows[earlier].cool <= @rows[later].cool
    }
  }

pub type InvalidTable =
  | no_rows
  | bad_row(line: Int)
  | not_thicker(line: Int)
  | shorter(line: Int)
  | other_columns(line: Int)
  | shorter_cooling(line: Int)

pub InvalidTable is Shown {
  fn text(self) -> LogLine {
    match self {
      :no_rows => "it has no rows"
      :bad_row(line) => "line {line} isn't millimeters (1 to {max_thickness_mm}) and minutes (1 to {max_minutes}) of soak, and optionally of cooling"
      :not_thicker(line) => "line {line} isn't thicker than the row above it"
      :shorter(line) => "line {line} has a shorter soak than the row above it"
      :other_columns(line) => "line {line} differs from the row above it: either every row has a cooling time or none does"
      :shorter_cooling(line) => "line {line} has a shorter cooling time than the row above it"
    }
  }
}

// Each line has a thickness, its minutes of soak and perhaps its minutes of cooling. A # begins a
// comment.
pub fn parse(text: Str) -> SoakTable fails InvalidTable {
  // **The table has the file's rows,** with none left out or added.
  claim if succeeds { are_rows_of(with_line_feeds(text).lines(), result.rows) }

  var soaks = SoakTable { rows: [] }
  plain = with_line_feeds(text)
  lines = plain.lines()
  for index, line in lines {
    invariant are_rows_of(lines[..index], soaks.rows)

    (content, _) = line.cut('#')
    if content.is_blank() { continue }
    row = parse_row(content) else fail InvalidTable.bad_row(index + 1)
    soaks.add_row(row, index + 1)
  }

  if soaks.rows.is_empty() { fail InvalidTable.no_rows }
  soaks
}

// Some Mac programs end a line with CR alone, where `lines` wouldn't split it.
fn with_line_feeds(text: Str) -> Text { text.replace("\r\n", "\n").replace("\r", "\n") }

spec fn are_rows_of(lines: [Str], rows: [Row]) -> Bool {
  line = lines.last() else return rows.size == 0
  above = lines[..lines.size - 1]
  content = line.cut('#').0
  if content.is_blank() { return are_rows_of(above, rows) }
  row = rows.last() else return false
  parse_row(content) == row and are_rows_of(above, rows[..rows.size - 1])
}

fn parse_row(content: Str) -> Row? {
  claim if result is some(row) {
    content.word_list() is [mm, minutes, ..]
      and mm.parse_digits(10) == row.up_to
      and minutes.parse_digits(10) is some(count)
      and row.soak.micros() == count * 60_000_000
  }

  claim if result is some(row) {
    match content.word_list() {
      [_, _] => row.cool == 0s
      [_, _, minutes] => minutes.parse_digits(10) is some(count)
        and 1 <= count <= 1_000_000
        and row.cool.micros() == count * 60_000_000
      else => false
    }
  }

  words = content.words().list()
  [thickness, soak, ..] = words else return none
  cool = match words[2..] {
    [] => 0s
    [minutes] => try parse_minutes(minutes)
    else => return none
  }

  up_to = try Millimeters.of(try thickness.parse_digits(10))
  Row { up_to, soak: try parse_minutes(soak), cool }
}

fn parse_minutes(word: Str) -> Duration? {
  minutes = try Minutes.of(try word.parse_digits(10))
  1m * minutes
}

// A row that's out of order is probably a mistake, and could cut a soak or the cooling short.
fn SoakTable.add_row(edit self, row: Row, line: Int) {
  if @rows.last() is some(above) {
    if row.up_to <= above.up_to { fail InvalidTable.not_thicker(line) }
    if row.soak < above.soak { fail InvalidTable.shorter(line) }
    if (row.cool == 0s) != (above.cool == 0s) { fail InvalidTable.other_columns(line) }
    if row.cool < above.cool { fail InvalidTable.shorter_cooling(line) }
  }

  @rows.push(row)
}

// A thickness between two rows gets the thicker row. One beyond the last row gets none.
pub fn SoakTable.row_for(self, thickness: Millimeters) -> Row? {
  @rows.first_where(row => row.up_to >= thickness)
}

pub fn SoakTable.soak_for(self, thickness: Millimeters) -> Duration? {
  claim (result is none) == every row in @rows { row.up_to < thickness }

  // It's the shortest soak that the studio gives for glass at least this thick.
  claim if result is some(soak) {
    (any row in @rows { row.up_to >= thickness and row.soak == soak }) and every row in @rows {
      if row.up_to >= thickness { soak <= row.soak }
    }
  }

  // No piece gets less than the studio asks for glass as thin or thinner.
  claim if result is some(soak) {
    every row in @rows {
      if row.up_to <= thickness { soak >= row.soak }
    }
  }

  @row_for(thickness)?.soak
}

pub fn SoakTable.cool_for(self, thickness: Millimeters) -> Duration? {
  claim (result is none) == every row in @rows { row.up_to < thickness }

  // It's the shortest cooling time that the studio gives for glass at least this thick.
  claim if result is some(cool) {
    (any row in @rows { row.up_to >= thickness and row.cool == cool }) and every row in @rows {
      if row.up_to >= thickness { cool <= row.cool }
    }
  }

  // No piece gets less than the studio asks for glass as thin or thinner.
  claim if result is some(cool) {
    every row in @rows {
      if row.up_to <= thickness { cool >= row.cool }
    }
  }

  @row_for(thickness)?.cool
}
