// All the searches in progress. It has no clock and does no input or output: its caller passes on
// each event, and says when a moment has come.
import ./agenda { Agenda }
import ./network { Network, PhoneId, TowerId }
import ./reports { Report }
import ./search { Priority, Search, Stage }
import ./slots { Slots, capacity, is_listening }

pub type Event = arrival(PhoneId, Priority) | answer(PhoneId, TowerId)

spec fn Event.phone(self) -> PhoneId {
  match self {
    :arrival(phone, _) | :answer(phone, _) => phone
  }
}

pub type Pager {
  pub readonly net: read Network,
  pub readonly now: Int = 0,  // the first moment whose slots are still open
  pub readonly searches: Map<PhoneId, Search> = Map(),
  pub readonly last_answers: Map<PhoneId, TowerId> = Map(),
  searches_started: Int = 0,
  agenda: Agenda,
}
  claim every phone, search in @searches {
    search.phone == phone and search.serial < @searches_started
  }
  // Time never goes back, so a moment's slots can't be filled twice.
  claim every method { @now >= old @now }
  // Only these three change a search, and each has claims about what it reports.
  claim every pub method except [handle, run_moment, stop] { @searches == old @searches }
  // Only an answer changes where a phone was last heard from.
  claim every pub method except [handle] { @last_answers == old @last_answers }

pub fn Pager.new(net: Network) -> Pager { Pager { net, agenda: Agenda.new() } }

// An event counts before the timers and the pages of the present moment.
pub fn Pager.handle(edit self, event: Event) -> Report {
  claim result.phone == event.phone() and result.moment == @now and @now == old @now

  // An arrival shares the phone's search if there is one, and reports that search's priority.
  claim if event is :arrival(phone, priority) and (old @searches).get(phone) is some(was) {
    @searches.get(phone) is some(search)
      and search.is_joined(was, priority, @now)
      and result.news == :joined(search.priority)
  }

  // Otherwise it starts the newest search, which asks just the tower that last heard the phone.
  claim if event is :arrival(phone, priority) and not (old @searches).has(phone) {
    @searches.get(phone) is some(search)
      and result.news == :started(priority)
      and (search.priority, search.arrivals, search.started) == (priority, 1, @now)
      and (every _, other in old @searches { other.serial < search.serial })
      and search.last_tower == (@last_answers.get(phone) else @net.phones[phone].first_tower)
      and search.stage is :last_tower
      and search.unsent == [search.last_tower]
      and search.held_since is none
  }

  // An answer ends the search, and says so. If there was none, it reports no end.
  claim if event is :answer(phone, tower) {
    not @searches.has(phone) and match (old @searches).get(phone) {
      some(was) => result.news.is_end_of(was, :found(tower), @now)
      none => result.news == :seen(tower)
    }
  }

  claim every other: PhoneId {
    other == event.phone() or @searches.get(other) == (old @searches).get(other)
  }

  claim every phone: PhoneId {
    @last_answers.get(phone) == match event {
      :answer(from, tower) if from == phone => tower
      else => (old @last_answers).get(phone)
    }
  }

  match event {
    :arrival(phone, priority) => @arrive(phone, priority)
    :answer(phone, tower) => @answer(phone, tower)
  }
}

fn Pager.arrive(edit self, phone: PhoneId, priority: Priority) -> Report {
  if edit @searches.get(phone) is some(search) {
    search.join(priority, @now)
    @agenda.set(phone, search.next_due(@net, @now))
    return Report { moment: @now, phone, news: :joined(search.priority) }
  }

  last_tower = @last_answers.get(phone) else @net.phones[phone].first_tower
  search = Search.new(@searches_started, phone, last_tower, priority, @now)
  @searches_started += 1
  @agenda.set(phone, search.next_due(@net, @now))
  @searches[phone] = search
  Report { moment: @now, phone, news: :started(priority) }
}

fn Pager.answer(edit self, phone: PhoneId, tower: TowerId) -> Report {
  @last_answers[phone] = tower
  @agenda.cancel(phone)
  match @searches.swap_remove(phone) {
    some(search) => reports.ended(search, :found(tower), @now)
    none => Report { moment: @now, phone, news: :seen(tower) }
  }
}

// Returns the next moment that has work in it, or none if there are no searches.
pub fn Pager.next_due(self) -> Int? { max(try @agenda.first_moment(), @now) }

// Moves on to `moment`, unless that has passed. The slots in between go unused, so a page that was
// due in one waits for its phone's next listening moment.
pub fn Pager.skip_to(edit self, moment: Int) { @now = max(@now, moment) }

// Ends every search, oldest first.
pub fn Pager.stop(edit self) -> List<Report> {
  claim @searches.is_empty()

  // Each search's end is reported once, and nothing else is.
  claim every phone, _ in old @searches { result.count(report => report.phone == phone) == 1 }
  claim every report in result {
    report.moment == @now
      and (old @searches).get(report.phone) is some(was)
      and report.news.is_end_of(was, :stopped, @now)
  }

  open = @searches.values().sorted_by(search => search.serial)
  @searches.clear()
  @agenda = Agenda.new()
  open.map(search => reports.ended(search, :stopped, @now))
}

spec fn may_become(was: Search, search: Search, now: Int) -> Bool {
  search.priority == was.priority
    and search.arrivals == was.arrivals
    and (search.stage == was.stage
      or was.has_timed_out(now) and Int(search.stage) == Int(was.stage) + 1)
}

spec fn reports_end(told: [Report], phone: PhoneId) -> Bool {
  any report in told { report.phone == phone and report.news is :ended(_) }
}

// Runs the present moment's timers, fills its slots, and moves on to the next moment.
pub fn Pager.run_moment(edit self) -> List<Report> {
  claim @now == old @now + 1
  claim every report in result { report.moment == old @now }

  // A phone is paged only while it's sought, and only when it's listening.
  claim every report in result {
    if report.news is :paged(_) {
      @searches.has(report.phone) and is_listening(@net, report.phone, report.moment)
    }
  }

  // No tower's slot is overfilled.
  claim every tower: TowerId {
    result.count(report => report.news == :paged(tower)) <= capacity(@net, tower)
  }

  // No search starts here, and one widens only if its attempt had timed out.
  claim every phone, search in @searches {
    (old @searches).get(phone) is some(was) and may_become(was, search, old @now)
  }

  // No search disappears without a report.
  claim every phone, _ in old @searches { @searches.has(phone) or reports_end(result, phone) }

  var due = @agenda.take_due(@now)

  // This is the order in which they get slots: the highest priority, and then the oldest search.
  due.sort_by(phone => (-@searches[phone].priority.rank, @searches[phone].serial))
  changes = @check_timers(due)
  due.retain(phone => @searches.has(phone))
  pages = @send_pages(due)

  @now += 1
  for phone in due { @agenda.set(phone, @searches[phone].next_due(@net, @now)) }

  changes + pages
}

fn Pager.check_timers(edit self, phones: [PhoneId]) -> List<Report> {
  claim every report in result { report.moment == @now and report.news is not :paged(_) }
  claim every phone, search in @searches {
    (old @searches).get(phone) is some(was) and may_become(was, search, @now)
  }

  claim every phone, _ in old @searches { @searches.has(phone) or reports_end(result, phone) }

  var changes = List<Report>()
  for phone in phones {
    invariant every other, search in @searches {
      (old @searches).get(other) is some(was)
        and may_become(was, search, @now)
        and (search == was or not search.unsent.is_empty() and search.stage != was.stage)
    }

    match @searches[phone].check_timers(@net, @now) {
      :carry_on => {}
      :widened(stage) => changes.push(Report { moment: @now, phone, news: :widened(stage) })
      :gave_up(reason) => {
        changes.push(reports.ended(@searches[phone], :gave_up(reason), @now))
        @searches.swap_remove(phone)
      }
    }
  }

  changes
}

fn Pager.send_pages(edit self, phones: [PhoneId]) -> List<Report> {
  claim every report in result {
    report.moment == @now and @searches.has(report.phone) and is_listening(@net, report.phone, @now)
  }

  claim every tower: TowerId {
    result.count(report => report.news == :paged(tower)) <= capacity(@net, tower)
  }

  claim every phone: PhoneId {
    progress(@searches.get(phone)) == progress((old @searches).get(phone))
  }

  var slots = Slots.new(@net, @now)
  for phone in phones {
    invariant every page in slots.pages { @searches.has(page.phone) }
    invariant every other: PhoneId {
      progress(@searches.get(other)) == progress((old @searches).get(other))
    }

    @searches[phone].send_pages(edit slots)
  }

  slots.pages.map(page => Report { moment: @now, phone: page.phone, news: :paged(page.tower) })
}

// The parts of a search that sending its pages leaves alone.
spec fn progress(search: Search?) -> (Priority, Int, Stage)? {
  if search is some(it) { (it.priority, it.arrivals, it.stage) } else { none }
}
