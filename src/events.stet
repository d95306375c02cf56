// Reads events, which come one to a line, as in "voice ann" or "answer ann mill".
import ./names { Names }
import ./network { Listening, Name, Network, Phone, PhoneId, Span, TowerId }
import ./pager { Event }
import ./search { Priority }

// The limit only keeps later moments far from overflowing.
const max_moment = 1_000_000_000_000_000

pub type Problem =
  | not_utf8
  | not_an_event
  | unknown_phone(Text)
  | unknown_tower(Text)
  | bad_name
  | bad_cycle
  | bad_offset
  | bad_capacity
  | bad_moment
  | out_of_order

pub Problem is Shown {
  fn text(self) -> LogLine {
    match self {
      :not_utf8 => "it isn't UTF-8"
      :not_an_event => "expected voice PHONE, data PHONE, background PHONE, answer PHONE TOWER, attach PHONE TOWER CYCLE OFFSET, detach PHONE or capacity TOWER N"
      :unknown_phone(name) => "no phone is named {name}"
      :unknown_tower(name) => "no tower is named {name}"
      :bad_name => "a phone's name must be one word"
      :bad_cycle => "expected a cycle from 1 to 1000000000"
      :bad_offset => "expected an offset from 0 to less than the cycle"
      :bad_capacity => "expected a capacity from 0 to {Size.largest()}"
      :bad_moment => "expected a moment from 0 to {max_moment} first"
      :out_of_order => "its moment is before that of an earlier line"
    }
  }
}

fn known_phone(names: Names, name: Str) -> PhoneId {
  names.phone(name) else fail Problem.unknown_phone(name)
}

fn known_tower(names: Names, name: Str) -> TowerId {
  names.tower(name) else fail Problem.unknown_tower(name)
}

fn parse_listening(cycle_word: Str, offset_word: Str) -> Listening {
  digits = cycle_word.parse_digits(10) else fail Problem.bad_cycle
  cycle = Span.of(digits) else fail Problem.bad_cycle
  offset = offset_word.parse_digits(10) else fail Problem.bad_offset
  if offset >= cycle { fail Problem.bad_offset }
  Listening { cycle, offset }
}

fn parse_capacity(word: Str) -> Size {
  digits = word.parse_digits(10) else fail Problem.bad_capacity
  Size.of(digits) else fail Problem.bad_capacity
}

pub fn parse(names: Names, words: [Str]) -> Event {
  match words {
    ["answer", phone, tower] => :answer(known_phone(names, phone), known_tower(names, tower))
    ["attach", phone, tower, cycle, offset] => :attach(names.phone(phone), Phone {
      name: Name.of(phone) else fail Problem.bad_name,
      first_tower: known_tower(names, tower),
      listening: parse_listening(cycle, offset),
    })
    ["detach", phone] => :detach(known_phone(names, phone))
    ["capacity", tower, pages] => :capacity(known_tower(names, tower), parse_capacity(pages))
    [kind, phone] => {
      priority = Priority.from_name(kind) else fail Problem.not_an_event
      :arrival(known_phone(names, phone), priority)
    }
    else => fail Problem.not_an_event
  }
}

// Reads an event that has its moment in front, as in "12 voice ann".
pub fn parse_timed(names: Names, words: [Str], earliest: Int = 0) -> (Int, Event) {
  moment = words.first()?.parse_digits(10) else fail Problem.bad_moment
  if moment > max_moment { fail Problem.bad_moment }
  event = parse(names, words[1..])
  if moment < earliest { fail Problem.out_of_order }
  (moment, event)
}

// Every line of a command's input goes through this, in order.
pub type Feed { names: Names, line_number: Int = 0, pub readonly skipped: Int = 0 }

pub fn Feed.new(net: Network) -> Feed { Feed { names: Names.of(net) } }

// Returns what `parse_words` makes of the line, or none if it's blank, a comment or bad. A bad line
// is warned of and skipped, so that one mistake doesn't end every search.
pub fn Feed.read<T: Owned>(
  edit self,
  line: [u8],
  net: Network,
  parse_words: fn(Names, [Str]) -> T fails Problem,
  warn: fn(LogLine),
) -> T? {
  @line_number += 1
  if line.trim().is_empty() or line.trim().starts_with("#") { return none }
  @names.update(net)
  parse_words(@names, words_in(line)) catch problem {
    warn("pager: line {@line_number} is skipped: {problem}")
    @skipped += 1
    return none
  }
}

fn words_in(line: [u8]) -> List<Str> { (line.utf8() else fail Problem.not_utf8).words().list() }
