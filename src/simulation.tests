import ./reports { Ending }
import ./samples { phone, tower, town, town_json_with_rest }

fn reports_of(net: Network, traffic: Traffic) -> List<Report> {
  var told = List<Report>()
  run(net, traffic, (_, report) => told.push(report))
  told
}

test "every arrival is in the report of exactly one search's end" (seed: Int) {
  told = reports_of(town(), Traffic { moments: 50, rate: 2.0, seed })
  expect told.sum(report => if report.news is :ended(ending) { ending.arrivals } else { 0 }) == 100
}

test "a phone answers only at a tower that paged it, and never too late" (seed: Int) {
  net = town()
  told = reports_of(net, Traffic { moments: 100, rate: 0.5, seed })
  for report in told {
    expect report.news is not :seen(_)
    if report.news is :ended(ending) and ending.cause is :found(tower) {
      expect told.any(page => {
        page.phone == report.phone
          and page.news == :paged(tower)
          and 1 <= report.moment - page.moment <= net.timing.answer_timeout
      })
    }
  }
}

test "a phone gets no rest while its last tower is out, though others do" {
  net = network.parse(town_json_with_rest("1000000000"))
  (ann, ed) = (phone("ann"), phone("ed"))
  refused = Ending { cause: :gave_up(:no_answer), priority: :data, arrivals: 1, duration: 0 }
  var has_rested = false
  for seed in 0..20 {
    var is_ed_heard = false
    for report in reports_of(net, Traffic { moments: 500, rate: 0.5, seed }) {
      :ended(ending) = report.news else continue
      if report.phone == ed and ending.cause is :found(_) { is_ed_heard = true }
      if report.phone == ed and not is_ed_heard { expect ending != refused }
      if report.phone == ann and ending == refused { has_rested = true }
    }
  }

  expect has_rested
}

test "a network with no phones has no traffic" {
  net = network.parse(`{"towers": [], "phones": []}`)
  expect reports_of(net, Traffic { moments: 5, rate: 1.0, seed: 1 }).is_empty()
}

fn new_world() -> World { World { rng: random.new(1), answers: Agenda.new() } }

// The count is within a point and a half of this percentage of 10,000 draws.
fn is_about(count: Int, percent: Int) -> Bool { (count - percent * 100).abs() <= 150 }

test "arrivals come at the rate that was asked for, in the mix that NOTES.md gives" {
  net = town()
  var world = new_world(), events = List<Event>()
  traffic = Traffic { moments: 8000, rate: 1.25, seed: 1 }
  for now in 0..9000 { events.append(world.events_at(net, now, traffic)) }

  expect is_about(events.size, 100)
  for (priority, percent) in [
    (Priority.voice, 20),
    (Priority.data, 30),
    (Priority.background, 50),
  ] {
    expect is_about(events.count(event => event is :arrival(_, it) and it == priority), percent)
  }
}

test "a phone wanders as NOTES.md says" {
  net = town()
  var world = new_world()
  start = tower("a")
  places = List.filled_by(10_000, _ => world.wander(net, start))

  // The 6% that are anywhere in the area are shared by a, its neighbor b, and c.
  expect is_about(places.count(place => place == start), 75 + 2)
  for (name, percent) in [("b", 17 + 2), ("c", 2)] {
    id = tower(name)
    expect is_about(places.count(place => place == id), percent)
  }

  expect is_about(places.count(place => place is none), 2)
}
