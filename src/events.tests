import ./samples { phone, tower, town }

fn timed(line: Str) -> (Int, Event) { parse_timed(Names.of(town()), line.words().list()) }

expect timed("0 voice ann") == (0, :arrival(phone("ann"), :voice))
expect timed(" 7\tbackground  bob ") == (7, :arrival(phone("bob"), :background))
expect timed("3 detach di") == (3, :detach(phone("di")))
expect timed("1000000000000000 answer cy d") == (max_moment, :answer(phone("cy"), tower("d")))

test "a bad line says what's wrong with it" {
  expect timed(
    each("1", "1 voice", "1 fax ann", "1 answer ann", "1 data ann a")
  ) fails :not_an_event
  expect timed(each("1 detach", "1 detach ann a")) fails :not_an_event
  expect timed("1 detach a") fails :unknown_phone("a")
  expect timed("1 voice a") fails :unknown_phone("a")
  expect timed("1 answer a a") fails :unknown_phone("a")
  expect timed("1 answer ann bob") fails :unknown_tower("bob")
  expect timed(each("voice ann", "-1 voice ann", "1000000000000001 data ann")) fails :bad_moment
  expect timed("99999999999999999999999 data ann") fails :bad_moment
}
