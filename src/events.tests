import ./pager { Pager }
import ./samples { phone, tower, town }

fn timed(line: Str) -> (Int, Event) { parse_timed(Names.of(town()), line.words().list()) }

expect timed("0 voice ann") == (0, :arrival(phone("ann"), :voice))
expect timed(" 7\tbackground  bob ") == (7, :arrival(phone("bob"), :background))
expect timed("3 detach di") == (3, :detach(phone("di")))
expect timed("1000000000000000 answer cy d") == (max_moment, :answer(phone("cy"), tower("d")))

test "a bad line says what's wrong with it" {
  expect timed(
    each("1", "1 voice", "1 fax ann", "1 answer ann", "1 data ann a")
  ) fails :not_an_event
  expect timed(each("1 detach", "1 detach ann a")) fails :not_an_event
  expect timed("1 detach a") fails :unknown_phone("a")
  expect timed("1 voice a") fails :unknown_phone("a")
  expect timed("1 answer a a") fails :unknown_phone("a")
  expect timed("1 answer ann bob") fails :unknown_tower("bob")
  expect timed(each("voice ann", "-1 voice ann", "1000000000000001 data ann")) fails :bad_moment
  expect timed("99999999999999999999999 data ann") fails :bad_moment
}

fn Feed.event_in(edit self, line: Str, net: Network) -> Event {
  @read(line, net, parse, _ => {}) else panic("the line is good")
}

test "an attach keeps a known phone's id, and gives a new one the next" {
  var pager = Pager.new(town()), feed = Feed.new(town())
  listening = Listening { cycle: 1_000_000_000, offset: 999_999_999 }
  for (name, id, is_new) in [
    ("zoë", 5, true),
    ("bob", 1, false),
    ("a", 6, true),
    ("zoë", 5, false),
  ] {
    event = feed.event_in("attach {name} d 1000000000 999999999", pager.net)
    known: PhoneId? = if is_new { none } else { PhoneId(id) }
    expect event == :attach(known, Phone { name, first_tower: tower("d"), listening })
    expect pager.handle(event).reports.map(report => report.phone) == [PhoneId(id)]
    expect feed.event_in("voice {name}", pager.net) == :arrival(PhoneId(id), :voice)
  }
}

test "an attach has the limits of the network's file" {
  expect timed(each("1 attach zed", "1 attach zed a 8", "1 attach zed a 8 0 0")) fails :not_an_event
  expect timed("1 attach z{each("\u{1b}", "\u{a0}", "\u{2028}")}d a 8 0") fails :bad_name
  expect timed("1 attach zed ann 8 0") fails :unknown_tower("ann")
  expect timed("1 attach zed a {each("0", "-1", "1000000001", "8.0", "x")} 0") fails :bad_cycle
  expect timed("1 attach zed a 8 {each("8", "-1", "99999999999999999999", "x")}") fails :bad_offset
}

test "a capacity has the limits of the network's file" {
  expect timed("1 capacity d 0") == (1, :capacity(tower("d"), 0))
  expect timed("1 capacity a {Size.largest()}") == (1, :capacity(tower("a"), Size.largest()))
  expect timed(each("1 capacity a", "1 capacity a 1 1")) fails :not_an_event
  expect timed("1 capacity ann 1") fails :unknown_tower("ann")
  expect timed("1 capacity a {each("-1", "1.5", "x", "{Size.largest() + 1}")}") fails :bad_capacity
}

test "a line that isn't an event is answered with a list of them all" {
  expect "{Problem.not_an_event}"
    == "expected voice PHONE, data PHONE, background PHONE, answer PHONE TOWER, "
      + "attach PHONE TOWER CYCLE OFFSET, detach PHONE or capacity TOWER N"
}
