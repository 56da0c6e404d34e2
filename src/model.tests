// Compares the whole server with a model that's written from SPEC.md and README.md. The model calls
// none of the server's code, and counts each soak and the cooling down where the server keeps
// times.
import server/scenarios { close, write_bytes }
import ./scenes/helpers { error_in, restart_after, token, with_test_clock }

type Person = ann | bo | cy | di

table Glass | mm: Int | soak: Int? | cool: Int {
  bead      | 6       | 60         | 120
  cup       | 7       | 120        | 120
  vase      | 25      | 300        | 360
  slab      | 26      | none       | 0
  block     | 10_000  | none       | 0
}

// What follows the key in a mistyped PIECE.
table Mistyping | words: Str     | error: Str {
  nothing       | ""             | "usage"
  no_label      | "25"           | "usage"
  two_labels    | "25 big vase"  | "usage"
  fraction      | "25.5 vase"    | "bad_thickness"
  zero          | "0 vase"       | "bad_thickness"
  swapped       | "vase 25"      | "bad_thickness"
  unprintable   | "25 \u{1b}[2J" | "bad_name"
  huge          | "10001 vase"   | "too_thick"
}

table Pause | seconds: Int {
  instant   | 1
  almost    | 59
  minute    | 60
  long      | 300
}

table OtherCycle | offset: Int {
  previous       | -1
  following      | 1
}

type PieceNumber = Int where 0 <= it <= 3

type Step =
  | open(Person)
  | piece(Person, Glass)
  | mistyped_piece(Person, Mistyping)
  | clear(Person)
  | close(Person)
  | piece_by_old_key(Person)
  | mistyped_piece_by_old_key(Person, Mistyping)
  | clear_by_old_key(Person)
  | close_by_old_key(Person)
  | take_over(Person)
  | correct(PieceNumber, Glass)
  | correct_in_other_cycle(OtherCycle, PieceNumber, Glass)
  | pause(Pause)
  | next_cycle
  | power_cut

data Loader { person: Person, quiet: Int = 0, refused: List<Text> = [] }

data Item {
  person: Person,
  glass: Glass,
  mm: Int,
  soaked: Int = 0,
  left: Int,
  cool: Int,
  mark: Text = "",
}

data Model {
  has_third_column: Bool,
  cycle: Int = 1,
  is_cooling: Bool = false,
  cooled: Int = 0,
  cooling_left: Int = 0,
  loaders: List<Loader> = [],
  items: List<Item> = [],
}

fn Model.place_of(self, person: Person) -> Size? {
  @loaders.find_where(loader => loader.person == person)
}

// Returns the reply, with KEY for a new key, or else the word for why the step is refused.
fn Model.run(edit self, step: Step) -> Text {
  var reply = "OK"
  match step {
    :open(person) => {
      if @is_cooling { return "cooling" }
      if @place_of(person) is not none { return "already_open" }
      @loaders.push(Loader { person })
      reply = "OK key=KEY"
    }
    :piece(person, glass) => {
      if @is_cooling { return "cooling" }
      place = @place_of(person) else return "no_session"
      soak = glass.soak else {
        @loaders[place].refused.push("label={glass.name} mm={glass.mm}")
        return "too_thick"
      }

      @items.push(Item { person, glass, mm: glass.mm, left: soak, cool: @cooling_for(glass) })
      @loaders[place].quiet = 0
      reply = "OK soak={soak}"
    }
    :mistyped_piece(person, mistyping) => {
      if @place_of(person) is some(place) { @loaders[place].refused.push("label=? mm=0") }
      return mistyping.error
    }
    :clear(person) => {
      place = @place_of(person) else return "no_session"
      @loaders[place].refused.clear()
    }
    :close(person) => {
      place = @place_of(person) else return "no_session"
      if not @loaders[place].refused.is_empty() { return "refused_piece" }
      _ = @loaders.remove(place)
    }
    :piece_by_old_key(_) => return if @is_cooling { "cooling" } else { "no_session" }
    :mistyped_piece_by_old_key(_, mistyping) => return mistyping.error
    :clear_by_old_key(_) | :close_by_old_key(_) => return "no_session"
    :take_over(person) => {
      place = @place_of(person) else return "not_open"
      @loaders[place].quiet = 0
      reply = "OK key=KEY"
    }
    :correct(number, like) => {
      if number == 0 or number > @items.size { return "no_piece" }
      soak = like.soak else return "too_thick"
      item = copy @items[number - 1]
      var cool = @cooling_for(like)
      if @is_cooling and item.cool > cool { cool = item.cool }
      if @is_cooling and @cooling_left == 0 and @cooled < cool { return "cooling" }
      left = if @is_cooling { 0 } else { max(soak - item.soaked, 0) }
      mark = if @is_cooling and item.soaked < soak { " short_soak=yes" } else { "" }
      @items[number - 1] = Item { ..item, mm: like.mm, left, cool, mark }
      if @is_cooling { @cooling_left = max(@longest_cooling() - @cooled, 0) }
      reply = "OK soak={soak} cool={cool}{mark}"
    }
    :correct_in_other_cycle(_, _, _) => return "wrong_cycle"
    :pause(pause) => {
      for _ in 0..pause.seconds { @pass_one_second() }
      for edit loader in @loaders { loader.quiet += pause.seconds }
    }
    :next_cycle => {
      if not @is_cooling { return "not_cooling" }
      if @cooling_left > 0 { return "still_hot" }
      self = Model { has_third_column: @has_third_column, cycle: @cycle + 1 }
      reply = "OK cycle={@cycle}"
    }
    :power_cut => {}
  }

  @cool_if_due()
  reply
}

fn Model.cooling_for(self, glass: Glass) -> Int {
  if @has_third_column { glass.cool } else { 0 }
}

fn Model.pass_one_second(edit self) {
  if @is_cooling {
    @cooled += 1
  } else {
    for edit item in @items {
      item.soaked += 1
      item.left = max(item.left - 1, 0)
    }
  }

  @cooling_left = max(@cooling_left - 1, 0)
  @cool_if_due()
}

fn Model.cool_if_due(edit self) {
  if not @is_cooling and @loaders.is_empty() and @longest_left() == 0 {
    @is_cooling = true
    @cooling_left = @longest_cooling()
  }
}

fn Model.longest_cooling(self) -> Int { @items.map(item => item.cool).max() else 0 }

fn Model.longest_left(self) -> Int? { @items.map(item => item.left).max() }

fn Model.status(self) -> Text {
  var waits = ""
  for Loader { person, quiet, refused } in @loaders {
    waits.add("session owner={person.name} quiet={quiet}\n")
    if refused.last() is some(latest) {
      waits.add("refused owner={person.name} count={refused.size} {latest}\n")
    }
  }

  for Item { person, glass, mm, left, .. } in @items {
    if left > 0 {
      waits.add("piece owner={person.name} label={glass.name} mm={mm} left={left}\n")
    }
  }

  if @items.is_empty() { waits.add("first_piece\n") }
  if @cooling_left > 0 {
    slowest = @items.filter(item => item.cool == @longest_cooling())
    Item { person, glass, mm, cool, .. } = slowest.sorted_by(item => -item.mm)[0]
    waits.add(
      "cooling owner={person.name} label={glass.name} mm={mm} total={cool} left={@cooling_left}\n"
    )
  } else if @is_cooling {
    waits.add("unloading\n")
  }

  phase = if @is_cooling { "cooling" } else { "soaking" }
  "OK cycle={@cycle} phase={phase} pieces={@items.size} soak_left={@longest_left() else 0} waiting={waits.count("\n")}\n{waits}"
}

fn Model.list(self, people: [Person]) -> Text {
  var lines = ""
  for index, item in @items {
    if not people.has(item.person) { continue }
    lines.add("piece number={index + 1} owner={item.person.name} label={item.glass.name} ")
    lines.add("mm={item.mm} soak_left={item.left} cool={item.cool}{item.mark}\n")
  }

  ready = if @status().ends_with("\nunloading\n") { "yes" } else { "no" }
  ready_in = if @is_cooling { @cooling_left } else { (@longest_left() else 0) + @longest_cooling() }
  "OK cycle={@cycle} ready={ready} ready_in={ready_in} pieces={lines.count("\n")}\n{lines}"
}

// Each person's latest key, and the one before it.
data Client {
  keys: List<Text> = Person.all.map(_ => "none"),
  old_keys: List<Text> = Person.all.map(_ => "none"),
}

// Each request has a connection of its own. The reply is exact, with its last line ending.
fn send_and_hang_up(request: Str) -> Text {
  reply = write_bytes("client", "{request}\n", 10s)
  close("client")
  reply.bytes().utf8_lossy()
}

// Takes the step on the real server, and answers as Model.run does.
fn Client.run(edit self, step: Step, cycle: Int) -> Text {
  reply = send_and_hang_up(match step {
    :open(person) => "OPEN {person.name}"
    :piece(person, glass) => "PIECE {@keys[Int(person)]} {glass.mm} {glass.name}"
    :mistyped_piece(person, mistyping) => "PIECE {@keys[Int(person)]} {mistyping.words}"
    :clear(person) => "CLEAR {@keys[Int(person)]}"
    :close(person) => "CLOSE {@keys[Int(person)]}"
    :piece_by_old_key(person) => "PIECE {@old_keys[Int(person)]} 6 stray"
    :mistyped_piece_by_old_key(person, mistyping) =>
      "PIECE {@old_keys[Int(person)]} {mistyping.words}"
    :clear_by_old_key(person) => "CLEAR {@old_keys[Int(person)]}"
    :close_by_old_key(person) => "CLOSE {@old_keys[Int(person)]}"
    :take_over(person) => "TAKEOVER {token} {person.name}"
    :correct(number, like) => "CORRECT {token} {cycle} {number} {like.mm}"
    :correct_in_other_cycle(other, number, like) =>
      "CORRECT {token} {cycle + other.offset} {number} {like.mm}"
    :pause(pause) => "ADVANCE {pause.seconds}"
    :next_cycle => "NEXT {token} {cycle}"
    :power_cut => {
      restart_after(:power_cut)
      return "OK"
    }
  })

  if step is :open(person) | :take_over(person) and reply.strip_prefix("OK key=") is some(key) {
    @old_keys[Int(person)] = replace(edit @keys[Int(person)], key.trim())
    return "OK key=KEY"
  }

  error_in(reply) else reply.trim_suffix("\n")
}

// Random steps alone seldom fill the oven or finish a cycle, so these go around each round of them.
const opening: List<Step> = [
  :open(:cy),
  :open(:ann),
  :piece(:ann, :bead),
  :pause(:instant),
  :open(:di),
  :piece(:di, :slab),
  :mistyped_piece(:di, :fraction),
  :take_over(:ann),
  :mistyped_piece_by_old_key(:ann, :two_labels),
  :correct_in_other_cycle(:following, 1, :vase),
]

const ending: List<Step> = Person.all.map(person => Step.close(person))
  + [:pause(:long)]
  + Person.all.flat_map(person => [Step.clear(person), Step.close(person)])
  + [:open(:bo), :next_cycle]

// In this cycle, cooling starts after the shortest soak, so a thicker correction finds it short.
const short_soak: List<Step> = [
  :open(:bo),
  :piece(:bo, :bead),
  :piece(:bo, :bead),
  :close(:bo),
  :pause(:minute),
  :correct(2, :cup),
]

const unloading: List<Step> = [
  :pause(:long),
  :pause(:almost),
  :next_cycle,
  :pause(:instant),
  :correct(1, :cup),
  :correct(2, :cup),
  :next_cycle,
]

type Round = List<Step> where it.size <= 12

test "the server agrees with the model" (
  first: Round,
  while_cooling: Round,
  second: Round,
  has_third_column: Bool,
) with scenarios {
  set_time_limit(120s)
  rows = if has_third_column { "6 1 2\n12 2 2\n25 5 6\n" } else { "6 1\n12 2\n25 5\n" }
  with_test_clock(soak_table: rows, () => {
    var model = Model { has_third_column }, client = Client {}
    cooling = while_cooling + unloading
    for step in short_soak + cooling + opening + first + ending + cooling + second + ending {
      outcome = client.run(step, model.cycle)
      expect outcome == model.run(step)
      expect send_and_hang_up("STATUS\nLIST\nLIST ann")
        == model.status() + model.list(Person.all) + model.list([:ann])
    }
  })
}
