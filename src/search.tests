import ./samples { phone, tower, town, town_json }

fn search_for(who: Str, at: Str, priority: Priority) -> Search {
  Search.new(0, phone(who), tower(at), priority, town(), 0)
}

// Gives the search every slot of a moment, and returns the names of the towers that page.
fn Search.pages_at(edit self, moment: Int) -> Text {
  net = town()
  var slots = Slots.new(net, moment)
  @send_pages(edit slots)
  slots.pages.map(page => net.towers[page.tower].name).join(" ")
}

// Gives the search a moment in which a page for Di has already filled tower c.
fn Search.find_c_full(edit self, moment: Int) {
  net = town()
  var slots = Slots.new(net, moment)
  expect slots.book(Page { phone: phone("di"), tower: tower("c") })
  @send_pages(edit slots)
  expect slots.pages.size == 1
}

fn Search.timers_at(edit self, moment: Int) -> Step { @check_timers(town(), moment, moment) }

test "a search widens after each timeout, and then gives up" {
  net = town()
  var search = search_for("ann", "a", :voice)
  expect search.next_due(net, 0) == 1
  expect search.pages_at(0) == "" and search.pages_at(1) == "a"
  expect search.next_due(net, 2) == 4 and search.timers_at(3) == :carry_on
  expect search.timers_at(4) == :widened(:neighbors) and search.pages_at(5) == "a b"
  expect search.timers_at(8) == :widened(:area) and search.pages_at(9) == "a b c"
  expect search.timers_at(11) == :carry_on
  expect search.timers_at(12) == :gave_up(:no_answer)
}

test "the area's attempt keeps a neighbor from another area, unless it's out of service" {
  all_working = network.parse(town_json.replace(`"capacity": 0`, `"capacity": 1`))
  expect towers_to_ask(all_working, tower("c"), :area)
    == [tower("c"), tower("b"), tower("d"), tower("a")]
  expect towers_to_ask(town(), tower("c"), :area) == [tower("c"), tower("b"), tower("a")]
}

test "at a full tower, a lower priority gives up sooner, whatever the phone's cycle" {
  net = town()
  (priority, gives_up) = each((Priority.background, 4), (Priority.data, 8), (Priority.voice, 12))
  var search = search_for(each("di", "ed"), "c", priority)
  search.find_c_full(0)
  expect search.next_due(net, gives_up - 1) == gives_up
  expect search.timers_at(gives_up - 1) == :carry_on
  expect search.timers_at(gives_up) == :gave_up(:overload)
}

test "a call or a higher priority renews the patience, and other arrivals don't" {
  (first, second, ends) = each(
    (Priority.background, Priority.background, 4),
    (Priority.data, Priority.background, 8),
    (Priority.background, Priority.data, 12),
    (Priority.voice, Priority.voice, 16),
  )
  var search = search_for("di", "c", first)
  search.find_c_full(0)
  search.join(second)
  search.find_c_full(4)
  expect search.patience_ends(town()) == ends
}
