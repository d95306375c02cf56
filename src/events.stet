// Reads events, which come one to a line, as in "voice ann" or "answer ann mill".
import io
import ./names { Roster }
import ./network { Listening, Name, Phone, PhoneId, Span, TowerId }
import ./pager { Event }
import ./search { Priority }

// The limit only keeps later moments far from overflowing.
const max_moment = 1_000_000_000_000_000

pub type Problem =
  | not_utf8
  | not_an_event
  | unknown_phone(Text)
  | unknown_tower(Text)
  | bad_name
  | bad_cycle
  | bad_offset
  | bad_capacity
  | bad_moment
  | out_of_order

pub Problem is Shown {
  fn text(self) -> LogLine {
    match self {
      :not_utf8 => "it isn't UTF-8"
      :not_an_event => "expected voice PHONE, data PHONE, background PHONE, answer PHONE TOWER, attach PHONE TOWER CYCLE OFFSET, detach PHONE or capacity TOWER N"
      :unknown_phone(name) => "no phone is named {name}"
      :unknown_tower(name) => "no tower is named {name}"
      :bad_name => "a phone's name must be one word"
      :bad_cycle => "expected a cycle from 1 to 1000000000"
      :bad_offset => "expected an offset from 0 to less than the cycle"
      :bad_capacity => "expected a capacity from 0 to {Size.largest()}"
      :bad_moment => "expected a moment from 0 to {max_moment} first"
      :out_of_order => "its moment is before that of an earlier line"
    }
  }
}

fn known_phone(roster: Roster, name: Str) -> PhoneId {
  roster.phone(name) else fail Problem.unknown_phone(name)
}

fn known_tower(roster: Roster, name: Str) -> TowerId {
  roster.tower(name) else fail Problem.unknown_tower(name)
}

fn parse_listening(cycle_word: Str, offset_word: Str) -> Listening {
  digits = cycle_word.parse_digits(10) else fail Problem.bad_cycle
  cycle = Span.of(digits) else fail Problem.bad_cycle
  offset = offset_word.parse_digits(10) else fail Problem.bad_offset
  if offset >= cycle { fail Problem.bad_offset }
  Listening { cycle, offset }
}

fn parse_capacity(word: Str) -> Size {
  digits = word.parse_digits(10) else fail Problem.bad_capacity
  Size.of(digits) else fail Problem.bad_capacity
}

pub fn parse(roster: Roster, words: [Str]) -> Event {
  match words {
    ["answer", phone, tower] => :answer(known_phone(roster, phone), known_tower(roster, tower))
    ["attach", phone, tower, cycle, offset] => :attach(
      roster.phone(phone) else roster.next_phone(),
      Phone {
        name: Name.of(phone) else fail Problem.bad_name,
        first_tower: known_tower(roster, tower),
        listening: parse_listening(cycle, offset),
      },
    )
    ["detach", phone] => :detach(known_phone(roster, phone))
    ["capacity", tower, pages] => :capacity(known_tower(roster, tower), parse_capacity(pages))
    [kind, phone] => {
      priority = Priority.from_name(kind) else fail Problem.not_an_event
      :arrival(known_phone(roster, phone), priority)
    }
    else => fail Problem.not_an_event
  }
}

// Reads an event that has its moment in front, as in "12 voice ann".
pub fn parse_timed(roster: Roster, words: [Str]) -> (Int, Event) {
  moment = words.first()?.parse_digits(10) else fail Problem.bad_moment
  if moment > max_moment { fail Problem.bad_moment }
  (moment, parse(roster, words[1..]))
}

// Call this once the pager is sure to get the event, so that a skipped line names no new phone.
pub fn learn_name(edit roster: Roster, event: Event) {
  if event is :attach(_, phone) { roster.add_phone(phone.name) }
}

pub fn is_blank_or_comment(line: [u8]) -> Bool {
  line.trim().is_empty() or line.trim().starts_with("#")
}

pub fn words_in(line: [u8]) -> List<Str> { (line.utf8() else fail Problem.not_utf8).words().list() }

// A line with a problem is reported and skipped, so that one mistake doesn't end every search.
pub fn Problem.warning(self, line_number: Int) -> LogLine {
  "pager: line {line_number} is skipped: {self}"
}

// Passes on the words of each line that isn't blank or a comment. Returns how many were skipped.
pub fn each_line(edit input: io.Reader, handle: fn([Str]) fails Problem | io.Error) -> Int {
  var line_number = 0, skipped = 0
  while input.read_line() is some(line) {
    line_number += 1
    if is_blank_or_comment(line) { continue }
    handle(words_in(line)) catch Problem(problem) {
      Log.line(problem.warning(line_number))
      skipped += 1
    }
  }

  skipped
}
