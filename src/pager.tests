import ./network
import ./samples { phone, tower, town, town_json }

fn call(who: Str, priority: Priority) -> Event { :arrival(phone(who), priority) }
fn answer(who: Str, at: Str) -> Event { :answer(phone(who), tower(at)) }

// Runs the first 30 moments, with each event at its moment, and returns the lines.
fn story(events: [(Int, Event)]) -> List<Text> { story_in(town(), events) }

fn story_in(net: Network, events: [(Int, Event)]) -> List<Text> {
  var pager = Pager.new(net), told = List<Report>()
  for now in 0..30 {
    for (moment, event) in events {
      if moment == now { told.append(pager.handle(event).reports) }
    }

    told.append(pager.run_moment(cutoff: now))
  }

  told.map(report => copy report.line(net).trim())
}

test "arrivals share a search, an answer ends it, and the next one starts where the phone was" {
  expect story([
    (0, call("ann", :background)),
    (2, call("ann", :voice)),
    (3, call("ann", :data)),
    (6, answer("ann", "b")),
    (7, call("ann", :data)),
    (12, answer("ann", "b")),
    (13, answer("ann", "c")),
  ])
    == [
      "0 start ann background",
      "1 page ann a",
      "2 join ann voice",
      "3 join ann voice",
      "4 widen ann neighbors",
      "5 page ann a",
      "5 page ann b",
      "6 found ann b priority=voice arrivals=3 moments=6",
      "7 start ann data",
      "9 page ann b",
      "12 found ann b priority=data arrivals=1 moments=5",
      "13 seen ann c",
    ]
}

test "at a full tower the call goes first, and the background data gives up" {
  expect story([
    (0, call("ann", :background)),
    (0, call("bob", :data)),
    (1, call("cy", :voice)),
    (2, answer("cy", "a")),
    (6, answer("bob", "a")),
  ])[3..]
    == [
      "1 page cy a",
      "2 found cy a priority=voice arrivals=1 moments=1",
      "5 give_up ann overload priority=background arrivals=1 moments=5",
      "5 page bob a",
      "6 found bob a priority=data arrivals=1 moments=6",
    ]
}

test "a call that joins a held-up search gets its turn, however seldom the phone listens" {
  sleepy_town = network.parse(town_json.replace(`"cycle": 4`, `"cycle": 16`))
  expect story_in(sleepy_town, [
    (0, call("bob", :background)),
    (0, call("ann", :background)),
    (2, answer("bob", "a")),
    (3, call("ann", :voice)),
    (3, call("cy", :background)),
    (18, answer("ann", "a")),
  ])[4..]
    == [
      "3 join ann voice",
      "3 start cy background",
      "17 page ann a",
      "18 found ann a priority=voice arrivals=2 moments=18",
      "21 give_up cy overload priority=background arrivals=1 moments=18",
    ]
}

test "an attempt doesn't time out while a page waits for room, and an answer cancels that page" {
  expect story([
    (0, call("ann", :data)),
    (5, call("bob", :voice)),
    (6, answer("bob", "a")),
    (9, answer("ann", "b")),
  ])[2..]
    == [
      "4 widen ann neighbors",
      "5 start bob voice",
      "5 page bob a",
      "5 page ann b",
      "6 found bob a priority=voice arrivals=1 moments=1",
      "9 found ann b priority=data arrivals=1 moments=9",
    ]
}

test "a page whose moment was skipped waits for the phone's next one" {
  net = town()
  var pager = Pager.new(net)
  _ = pager.handle(call("ann", :voice))
  pager.skip_to(3)
  expect pager.next_due() == 5 and pager.run_moment(cutoff: 3).is_empty()
  expect pager.next_due() == 5
}

fn set_capacity(at: Str, pages: Size) -> Event { :capacity(tower(at), pages) }

test "an attempt that's out of patience still widens if its full tower goes out of service" {
  slow_town = network.parse(town_json.replace(`"answer_timeout": 3`, `"answer_timeout": 7`))
  expect story_in(slow_town, [
    (0, call("ann", :background)),
    (9, call("bob", :voice)),
    (10, answer("bob", "a")),
    (15, set_capacity("a", 0)),
    (18, answer("ann", "c")),
  ])[3..]
    == [
      "9 start bob voice",
      "9 page bob a",
      "9 page ann b",
      "10 found bob a priority=voice arrivals=1 moments=1",
      "16 widen ann area",
      "17 page ann b",
      "17 page ann c",
      "18 found ann c priority=background arrivals=1 moments=18",
    ]
}

test "a page that the area's attempt gains goes after its others" {
  expect story([
    (0, call("ann", :voice)),
    (9, set_capacity("a", 0)),
    (9, set_capacity("a", 1)),
  ])[5..]
    == [
      "8 widen ann area",
      "9 page ann b",
      "9 page ann c",
      "9 page ann a",
      "12 give_up ann no_answer priority=voice arrivals=1 moments=12",
    ]
}
