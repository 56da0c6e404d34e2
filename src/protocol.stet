// Parses a line into a request. README.md lists the commands.
must only panic explicitly

import ./correction { Correction }
import ./names { Name, VisibleName }
import ./refusal { Refusal }
import ./session_key { KeyHash }
import ./soak_table { Millimeters }

pub type Request =
  | status
  | list(owner: Name?)
  | soak(thickness: Millimeters)
  | cool(thickness: Millimeters)
  | open(owner: VisibleName)
  | piece(key: KeyHash, thickness: Millimeters, label: Name)
  | mistyped_piece(key: KeyHash, reason: Refusal)
  | clear(key: KeyHash)
  | close(key: KeyHash)
  | advance(time: Duration)
  | steward(token: Text, command: StewardCommand)

pub type StewardCommand =
  | take_over(owner: Name)
  | correct(correction: Correction)
  | next_cycle(finished: Int)

type Verb =
  | status
  | list
  | soak
  | cool
  | open
  | piece
  | clear
  | close
  | advance
  | takeover
  | correct
  | next

pub fn parse(line: [u8]) -> Request fails Refusal {
  // **A request is what its line says,** so nothing else is ever taken for a CLOSE.
  claim if succeeds { line.utf8() is some(text) and spells(words_of(text), result) }

  // **A PIECE with a key is never turned away here,** since its glass is already in the oven.
  claim if line.utf8() is some(text) and words_of(text) is [command, key, ..] {
    if command.lower_ascii() == "piece" {
      succeeds
        and result is :piece(hash, _, _) | :mistyped_piece(hash, _)
        and hash == session_key.hash(key)
    }
  }

  words = words_of(line.utf8() else fail Refusal.unknown)
  first = words.first() else fail Refusal.unknown
  verb = Verb.from_name(first.lower_ascii()) else fail Refusal.unknown
  match (verb, words[1..]) {
    (:status, []) => :status
    (:list, []) => :list(none)
    (:list, [owner]) => :list(parse_name(owner))
    (:soak, [thickness]) => :soak(parse_thickness(thickness))
    (:cool, [thickness]) => :cool(parse_thickness(thickness))
    (:open, [owner]) => :open(VisibleName.of(parse_name(owner)) else fail Refusal.bad_name)
    (:piece, [key, ..]) => {
      hash = session_key.hash(key)
      parse_piece(hash, words[2..]) catch reason { :mistyped_piece(hash, reason) }
    }
    (:clear, [key]) => :clear(session_key.hash(key))
    (:close, [key]) => :close(session_key.hash(key))
    (:advance, [seconds]) =>
      :advance(Duration.from_seconds(seconds.parse_digits(10) else fail Refusal.bad_time))
    (:takeover, [token, owner]) => :steward(token, :take_over(parse_name(owner)))
    (:correct, [token, cycle, piece, mm]) => {
      number = piece.parse_digits(10) else fail Refusal.no_piece
      correction = Correction { cycle: parse_cycle(cycle), number, thickness: parse_thickness(mm) }
      :steward(token, :correct(correction))
    }
    (:next, [token, cycle]) => :steward(token, :next_cycle(parse_cycle(cycle)))
    else => fail Refusal.usage
  }
}

// This is README.md's table of requests.
spec fn spells(words: [Str], request: Request) -> Bool {
  first = words.first() else return false
  verb = first.lower_ascii()
  match (request, words[1..]) {
    (:status, []) => verb == "status"
    (:list(owner), []) => verb == "list" and owner is none
    (:list(some(owner)), [name]) => verb == "list" and name == owner
    (:soak(thickness), [mm]) => verb == "soak" and mm.parse_digits(10) == thickness
    (:cool(thickness), [mm]) => verb == "cool" and mm.parse_digits(10) == thickness
    (:open(owner), [name]) => verb == "open" and name == owner
    (:piece(hash, thickness, label), [key, mm, name]) => verb == "piece"
      and session_key.hash(key) == hash
      and mm.parse_digits(10) == thickness
      and name == label
    (:mistyped_piece(hash, _), [key, ..]) => verb == "piece" and session_key.hash(key) == hash
    (:clear(hash), [key]) => verb == "clear" and session_key.hash(key) == hash
    (:close(hash), [key]) => verb == "close" and session_key.hash(key) == hash
    (:advance(time), [seconds]) => verb == "advance"
      and seconds.parse_digits(10) is some(count)
      and Duration.from_seconds(count) == time
    (:steward(token, :take_over(owner)), [given, name]) =>
      verb == "takeover" and given == token and name == owner
    (:steward(token, :correct(correction)), [given, cycle, piece, mm]) => {
      verb == "correct"
        and given == token
        and cycle.parse_digits(10) == correction.cycle
        and piece.parse_digits(10) == correction.number
        and mm.parse_digits(10) == correction.thickness
    }
    (:steward(token, :next_cycle(finished)), [given, cycle]) =>
      verb == "next" and given == token and cycle.parse_digits(10) == finished
    else => false
  }
}

fn words_of(text: Str) -> List<Str> { text.words().list() }

// True if a request would read all of this text as one word.
pub fn is_one_word(text: Str) -> Bool { words_of(text) == [text] }

fn parse_piece(key: KeyHash, words: [Str]) -> Request {
  [thickness, label] = words else fail Refusal.usage
  :piece(key, parse_thickness(thickness), parse_name(label))
}

fn parse_thickness(word: Str) -> Millimeters {
  number = word.parse_digits(10) else fail Refusal.bad_thickness
  if number > soak_table.max_thickness_mm { fail Refusal.too_thick }
  Millimeters.of(number) else fail Refusal.bad_thickness
}

fn parse_cycle(word: Str) -> Int { word.parse_digits(10) else fail Refusal.wrong_cycle }

fn parse_name(word: Str) -> Name { Name.of(word) else fail Refusal.bad_name }
