// All the searches in progress. It has no clock and does no input or output: its caller passes on
// each event, and says when a moment has come.
import ./agenda { Agenda }
import ./deadline { ends_by, is_current }
import ./moment_claims
import ./moment_proof
import ./network { Network, Phone, PhoneId, Tower, TowerId }
import ./passes { Rests, Searches }
import ./reports { Cause, Ending, NewCapacity, News, Reply, Report }
import ./search { Priority, Search, reaches }
import ./slots { capacity }

pub type Event =
  | arrival(PhoneId, Priority)
  | answer(PhoneId, TowerId)
  | attach(PhoneId?, Phone)  // a new phone has no id yet
  | detach(PhoneId)
  | capacity(TowerId, Size)

// A new phone gets the network's next id.
spec fn Event.phone(self, net: Network) -> PhoneId? {
  match self {
    :arrival(phone, _) | :answer(phone, _) | :detach(phone) => phone
    :attach(known, _) => known else PhoneId(net.phones.size)
    :capacity(_, _) => none
  }
}

spec fn is_owed_a_turn(searches: Searches, phone: PhoneId, priority: Priority) -> Bool {
  priority is :voice or priority.rank > (searches.get(phone)?.priority.rank else 0)
}

// The reports are of the end of the phone's search, if it had one, and then of this news.
spec fn is_end_and_then(told: [Report], was: Search?, cause: Cause, news: News, now: Int) -> Bool {
  match was {
    some(search) =>
      told is [end, last] and end.news.is_end_of(search, cause, now) and last.news == news
    none => told is [only] and only.news == news
  }
}

pub type Pager {
  pub readonly net: Network,
  pub readonly now: Int = 0,  // the first moment whose slots are still open
  pub readonly searches: Searches = Map(),
  pub readonly last_answers: Map<PhoneId, TowerId> = Map(),  // an attach counts as an answer
  pub readonly detached: Set<PhoneId> = Set(),
  pub readonly rests_through: Rests = Map(),
  searches_started: Int = 0,
  agenda: Agenda,
}
  claim every phone, search in @searches {
    search.phone == phone and search.serial < @searches_started
  }
  // A detached phone is never sought.
  claim every phone, _ in @searches { not @detached.has(phone) }
  // No phone has more than `rest` moments of its rest left, and with a `rest` of 0 none ever rests.
  claim every _, last in @rests_through { @net.timing.rest > 0 and last < @now + @net.timing.rest }
  // No search's timers were set in the future, which is what limits its deadline.
  claim @now >= 0 and every _, search in @searches { is_current(search, @net, @now) }
  // No search waits for a tower that's out of service, and the area's attempt passes over none that
  // works.
  claim every _, search in @searches { search.has_its_towers(@net) }
  // The agenda has every search and nothing else, and none has work before it's due.
  claim every phone, _ in @agenda.due { @searches.has(phone) }
  claim every phone, search in @searches {
    @agenda.due.get(phone) is some(due) and search.is_idle(@net, @now, due)
  }

  // Time never goes back, so a moment's slots can't be filled twice.
  claim every method { @now >= old @now }
  // Only these three change a search, and each has claims about what it reports.
  claim every pub method except [handle, run_moment, stop] { @searches == old @searches }
  // Only an event changes the network, where a phone was last heard from, or whether it's on.
  claim every pub method except [handle] { identical(@net, old @net) }
  claim every pub method except [handle] { @last_answers == old @last_answers }
  claim every pub method except [handle] { @detached == old @detached }
  // Only a moment begins a rest, and only an event cuts one short.
  claim every pub method except [handle, run_moment] { @rests_through == old @rests_through }

spec fn Pager.is_resting(self, phone: PhoneId) -> Bool {
  @rests_through.get(phone) is some(last) and last >= @now
}

// The phone is on, but its rest leaves this arrival with no search.
spec fn Pager.is_ended_by_rest(self, phone: PhoneId, priority: Priority) -> Bool {
  @is_resting(phone)
    and priority is :data | :background
    and not @searches.has(phone)
    and not @detached.has(phone)
}

spec fn Pager.gets_a_search(self, phone: PhoneId, priority: Priority) -> Bool {
  not @detached.has(phone) and not @is_ended_by_rest(phone, priority)
}

pub fn Pager.new(take net: Network) -> Pager {
  claim result.now == 0 and result.searches.is_empty() and result.last_answers.is_empty()
  claim result.detached.is_empty() and result.rests_through.is_empty()

  Pager { net, agenda: Agenda.new() }
}

// An event counts before the timers and the pages of the present moment.
pub fn Pager.handle(edit self, event: Event) -> Reply {
  claim @now == old @now
  claim every report in result.reports {
    event.phone(old @net) == report.phone and report.moment == @now
  }

  // An arrival for a detached phone ends as it starts, and nothing is kept of it.
  claim if event is :arrival(phone, priority) and (old @detached).has(phone) {
    not @searches.has(phone)
      and result.reports is [start, end]
      and start.news == :started(priority)
      and end.news == :ended(Ending { cause: :detached, priority, arrivals: 1, duration: 0 })
  }

  // So does data or background data for a resting phone that has no search.
  claim if event is :arrival(phone, priority) and (old self).is_ended_by_rest(phone, priority) {
    not @searches.has(phone)
      and result.reports is [start, end]
      and start.news == :started(priority)
      and end.news
        == :ended(Ending { cause: :gave_up(:no_answer), priority, arrivals: 1, duration: 0 })
  }

  // No caller is told that there was no answer before the phone has been paged, and nor is anyone
  // whose phone isn't resting.
  claim every report in result.reports {
    if report.news is :ended(ending) and ending.cause == :gave_up(:no_answer) {
      ending.priority is not :voice and (old self).is_resting(report.phone)
    }
  }

  // An arrival shares the phone's search if there is one, and reports that search's priority.
  claim if event is :arrival(phone, priority) and (old @searches).get(phone) is some(was) {
    @searches.get(phone) is some(search)
      and search.is_joined(was, priority)
      and result.reports is [report]
      and report.news == :joined(search.priority)
  }

  // Otherwise it starts the newest search, which asks just the tower that last heard the phone.
  // If that's out of service, it asks none, and its timeout starts.
  claim if event is :arrival(phone, priority)
      and not (old @searches).has(phone)
      and (old self).gets_a_search(phone, priority) {
    @searches.get(phone) is some(search)
      and result.reports is [report]
      and report.news == :started(priority)
      and (search.priority, search.arrivals, search.started) == (priority, 1, @now)
      and (every _, other in old @searches { other.serial < search.serial })
      and search.last_tower == (@last_answers.get(phone) else @net.phones[phone].first_tower)
      and search.stage is :last_tower
      and search.held_since is none
      and not search.has_paged
      and not search.has_late_call
      and if capacity(@net, search.last_tower) > 0 {
        search.unsent == [search.last_tower] and search.answer_by <= @now
      } else {
        search.unsent.is_empty() and search.answer_by == @now + @net.timing.answer_timeout
      }
  }

  // A call, or an arrival that starts a search or raises its priority, is never given up on for
  // overload before it has had a turn at the slots, however long the phone sleeps.
  claim if event is :arrival(phone, priority) and is_owed_a_turn(old @searches, phone, priority) {
    not (old self).gets_a_search(phone, priority)
      or @searches.get(phone) is some(search)
        and search.is_patient(@net, @net.phones[phone].listening.next(@now))
  }

  // A call is owed a page by every tower of the widest attempt, whenever it comes, and no later
  // event takes one away while the search is open. run_moment says what becomes of them.
  claim if event is :arrival(phone, priority) and (old self).gets_a_search(phone, priority) {
    @searches.get(phone) is some(search) and every tower: TowerId {
      is_for_call = priority is :voice and reaches(@net, search.last_tower, :area, tower)
      if is_for_call { search.owes_page(@net, tower) }
    }
  }

  claim every phone, search in @searches {
    if (old @searches).get(phone) is some(was) {
      every tower: TowerId {
        if was.owes_page(old @net, tower) { search.owes_page(@net, tower) }
      }
    }
  }

  // An answer ends the search, and says so. If there was none, it reports no end.
  claim if event is :answer(phone, tower) {
    not @searches.has(phone) and result.reports is [report] and match (old @searches).get(phone) {
      some(was) => report.news.is_end_of(was, :found(tower), @now)
      none => report.news == :seen(tower)
    }
  }

  // An attach or a detach ends the search too, and is then reported itself.
  claim if event is :attach(_, Phone { first_tower: tower, .. })
      and event.phone(old @net) is some(phone) {
    not @searches.has(phone)
      and is_end_and_then(
        result.reports,
        (old @searches).get(phone),
        :found(tower),
        :attached(tower),
        @now,
      )
  }

  claim if event is :detach(phone) {
    not @searches.has(phone)
      and is_end_and_then(result.reports, (old @searches).get(phone), :detached, :detached, @now)
  }

  claim every phone: PhoneId {
    @detached.has(phone) == match event {
      :detach(it) if it == phone => true
      :answer(_, _) | :attach(_, _) if event.phone(old @net) == phone => false
      else => (old @detached).has(phone)
    }
  }

  // An answer or an attach ends the phone's rest. No event begins, lengthens or ends any other.
  claim every phone: PhoneId {
    @rests_through.get(phone) == match event {
      :answer(_, _) | :attach(_, _) if event.phone(old @net) == phone => none
      else => (old @rests_through).get(phone)
    }
  }

  // An event for one phone leaves each other's search alone, and its deadline.
  claim if event.phone(old @net) is some(phone) {
    every other: PhoneId {
      other == phone or @searches.get(other) == (old @searches).get(other)
    }
  }

  claim if event.phone(old @net) is some(phone) {
    every other, search in @searches {
      other == phone or ends_by(search, @net, @now) == ends_by(search, old @net, @now)
    }
  }

  // A new capacity starts and ends no search. It changes them only if the tower goes out of service
  // or comes into it, and never changes which towers have paged for the area's attempt.
  claim if event is :capacity(tower, pages) {
    is_same_service = (capacity(old @net, tower) > 0) == (pages > 0)
    (every phone, _ in @searches { (old @searches).has(phone) })
      and every phone, was in old @searches {
        @searches.get(phone) is some(search)
          and if is_same_service { search == was } else { search.follows(was, tower, @net, @now) }
      }
  }

  claim every phone, search in @searches {
    if (old @searches).get(phone) is some(was) and search.stage is :area {
      every tower: TowerId {
        if reaches(@net, search.last_tower, :area, tower) {
          search.has_paged_at(@net, tower) == was.has_paged_at(old @net, tower)
        }
      }
    }
  }

  claim every phone: PhoneId {
    @last_answers.get(phone) == match event {
      :answer(from, tower) if from == phone => tower
      :attach(_, it) if event.phone(old @net) == phone => it.first_tower
      else => (old @last_answers).get(phone)
    }
  }

  // A phone listens as its latest attach says.
  claim every phone: PhoneId {
    @net.phones.get(Int(phone)) == match event {
      :attach(_, it) if event.phone(old @net) == phone => it
      else => (old @net).phones.get(Int(phone))
    }
  }

  // A tower has the capacity that it was last given. Nothing else in the network changes.
  claim @net.timing == old @net.timing and @net.towers.size == (old @net).towers.size
  claim every at, was in (old @net).towers {
    @net.towers[at] == match event {
      :capacity(tower, pages) if Int(tower) == at => Tower { ..was, capacity: pages }
      else => was
    }
  }

  claim match event {
    :capacity(tower, pages) => result.new_capacity
      == NewCapacity { moment: @now, tower, capacity: pages }
    else => result.new_capacity is none
  }

  told: List<Report> = match event {
    :arrival(phone, priority) if @refusal(phone, priority) is some(cause) => {
      ending = Ending { cause, priority, arrivals: 1, duration: 0 }
      [@report(phone, :started(priority)), @report(phone, :ended(ending))]
    }
    :arrival(phone, priority) => [@arrive(phone, priority)]
    :answer(phone, tower) => [@hear(phone, tower) else @report(phone, :seen(tower))]
    :attach(known, it) => {
      phone = known else PhoneId(@net.phones.size)
      ended = @hear(phone, it.first_tower)
      @net.put_phone(phone, it)
      after_end(ended, @report(phone, :attached(it.first_tower)))
    }
    :detach(phone) => {
      ended = @end_search(phone, :detached)
      @detached.add(phone)
      after_end(ended, @report(phone, :detached))
    }
    :capacity(tower, pages) => {
      @set_capacity(tower, pages)
      return Reply { new_capacity: NewCapacity { moment: @now, tower, capacity: pages } }
    }
  }

  Reply { reports: told }
}

fn Pager.report(self, phone: PhoneId, news: News) -> Report { Report { moment: @now, phone, news } }

fn after_end(ended: Report?, report: Report) -> List<Report> {
  if ended is some(end) { [end, report] } else { [report] }
}

// Returns why an arrival ends as it starts, if it does. A rest ends no call, since a call can't end
// in no_answer without pages of its own, and nothing that can share a call's search.
fn Pager.refusal(self, phone: PhoneId, priority: Priority) -> Cause? {
  if @detached.has(phone) { return :detached }
  is_resting = @rests_through.get(phone) is some(last) and @now <= last
  if is_resting and priority is not :voice and not @searches.has(phone) {
    return :gave_up(:no_answer)
  }

  none
}

fn Pager.arrive(edit self, phone: PhoneId, priority: Priority) -> Report {
  proved require not @detached.has(phone)

  if edit @searches.get(phone) is some(search) {
    search.join(priority)
    @agenda.set(phone, search.next_due(@net, @now))
    return Report { moment: @now, phone, news: :joined(search.priority) }
  }

  first_tower = @net.phones[phone].first_tower
  last_tower = @last_answers.get(phone) else first_tower
  search = Search.new(@searches_started, phone, last_tower, priority, @net, @now)
  @searches_started += 1
  @agenda.set(phone, search.next_due(@net, @now))
  @searches[phone] = search
  Report { moment: @now, phone, news: :started(priority) }
}

// Notes that the phone is on, and at this tower. Returns the end of its search, if it had one.
fn Pager.hear(edit self, phone: PhoneId, tower: TowerId) -> Report? {
  @last_answers[phone] = tower
  @detached.swap_remove(phone)
  @rests_through.swap_remove(phone)
  @end_search(phone, :found(tower))
}

fn Pager.end_search(edit self, phone: PhoneId, cause: Cause) -> Report? {
  @agenda.cancel(phone)
  reports.ended(try @searches.swap_remove(phone), cause, @now)
}

fn Pager.set_capacity(edit self, tower: TowerId, pages: Size) {
  was_working = @net.towers[tower].capacity > 0
  @net.set_capacity(tower, pages)
  if was_working == (pages > 0) { return }

  moved = passes.change_service(edit @searches, tower, @net, @now)
  reschedule(edit @agenda, @searches, moved, @net, @now)
}

// Returns the next moment that has work in it, or none if there are no searches.
pub fn Pager.next_due(self) -> Int? {
  claim (result is none) == @searches.is_empty()
  claim if result is some(due) { due >= @now and @is_idle_until(due) }

  max(try @agenda.first_moment(), @now)
}

// No search has work in the moments from now until `moment`, so skipping them loses nothing.
pub spec fn Pager.is_idle_until(self, moment: Int) -> Bool {
  every _, search in @searches { search.is_idle(@net, @now, moment) }
}

// Moves on to `moment`, unless that has passed. The slots in between go unused, so a page that was
// due in one waits for its phone's next listening moment.
pub fn Pager.skip_to(edit self, moment: Int) {
  claim @now == max(old @now, moment)

  // A search's deadline stands, unless it had work in a moment that's skipped.
  claim every _, search in @searches {
    if search.is_idle(@net, old @now, @now) {
      ends_by(search, @net, @now) <= ends_by(search, @net, old @now)
    }
  }

  @now = max(@now, moment)

  // Left overdue, these would have the caller run a moment that has no work in it.
  missed = @agenda.take_due(@now - 1)
  reschedule(edit @agenda, @searches, missed, @net, @now)
}

// Ends every search, oldest first.
pub fn Pager.stop(edit self) -> List<Report> {
  claim @searches.is_empty()

  // Each search's end is reported once, and nothing else is.
  claim every phone, _ in old @searches { result.count(report => report.phone == phone) == 1 }
  claim every report in result {
    report.moment == @now
      and (old @searches).get(report.phone) is some(was)
      and report.news.is_end_of(was, :stopped, @now)
  }

  open = @searches.values().sorted_by(search => search.serial)
  spec unsorted = @searches.values()
  prove unsorted.map(search => search.phone) == @searches.keys()
  prove every phone, _ in @searches { unsorted.count(search => search.phone == phone) == 1 }
  prove every phone, _ in @searches { open.count(search => search.phone == phone) == 1 }
  told = open.map(search => reports.ended(search, :stopped, @now))
  prove every phone: PhoneId {
    told.count(report => report.phone == phone) == open.count(search => search.phone == phone)
  }

  @searches.clear()
  @agenda = Agenda.new()
  told
}

// Runs the present moment's timers, fills its slots, and moves on to the next moment.
//
// The `cutoff` is the moment up to which every event has been handled. Any timer that ran out after
// it is held, since an answer may be among the rest, but the pages go ahead.
//
// Each claim is marked with the rule of NOTES.md that it states, or as a step towards those rules.
pub fn Pager.run_moment(edit self, cutoff: Int) -> List<Report> {
  require cutoff <= @now

  claim @now == old @now + 1
  claim every report in result { report.moment == old @now }

  // Pages and slots
  claim moment_claims.pages_only_listeners(self, result)                      // rules 1 and 5
  claim moment_claims.overfills_no_slot(self, result)                         // rule 2
  claim moment_claims.spares_detached_phones(self, result)                    // rule 10
  claim moment_claims.accounts_for_each_page(old self, self, result, cutoff)  // step

  // Attempts and timeouts
  claim moment_claims.widens_on_time(old self, self, result, cutoff)          // rule 4
  claim moment_claims.holds_timers_at_cutoff(old self, result, cutoff)        // rule 15
  claim moment_claims.restarts_timeouts(old self, self, result, cutoff)       // step
  claim moment_claims.begins_attempts_afresh(old self, self, result, cutoff)  // step
  claim moment_claims.reports_timers_truly(old self, self, result, cutoff)    // step

  // Overload
  claim moment_claims.puts_calls_first(old self, self, result)              // rule 6
  claim moment_claims.blames_no_outage(old self, self, result)              // rule 9
  claim moment_claims.fills_slots_in_order(old self, self, result, cutoff)  // step
  claim moment_claims.counts_patience(old self, self, result, cutoff)       // step

  // Pages that a call is owed
  claim moment_claims.pages_before_no_answer(old self, self, result)     // rule 8
  claim moment_claims.keeps_owed_pages(old self, self, result)           // step
  claim moment_claims.tracks_area_pages(old self, self, result, cutoff)  // step

  // Ends of searches
  claim moment_claims.reports_each_end_once(old self, self, result)  // rule 7
  claim moment_claims.keeps_deadlines(old self, self, cutoff)        // rule 7
  claim moment_claims.starts_no_search(old self, self)               // step
  claim moment_claims.gives_up_on_time(old self, self, cutoff)       // step

  // Rests
  claim moment_claims.rests_only_paged_phones(old self, self, cutoff)  // rule 11
  claim moment_claims.begins_rests(old self, self, cutoff)             // step

  proof moment_proof.waits_are_for_working_towers(@searches, @net)

  var due = @agenda.take_due(@now)
  passes.put_in_order(edit due, @searches)
  changes = passes.check_timers(edit @searches, edit @rests_through, due, @net, @now, cutoff)
  spec sorted = due
  spec timed = @searches
  due.retain(phone => @searches.has(phone))

  // The searches that ended are off the agenda, and those that are left are still in order.
  prove every phone, _ in @agenda.due { @searches.has(phone) }
  prove every phone in due { @searches.has(phone) }
  proof passes.order_is_kept(sorted, due, old @searches, timed)

  pages = passes.send_pages(edit @searches, due, @net, @now)

  // These join what the two passes claim into facts about the whole moment.
  proof moment_proof.passes_combine(old @searches, timed, @searches, pages, @net, @now, cutoff)
  proof reports.counts_add_up(changes, pages)

  @now += 1
  reschedule(edit @agenda, @searches, due, @net, @now)
  changes + pages
}

fn reschedule(edit agenda: Agenda, searches: Searches, phones: [PhoneId], net: Network, now: Int) {
  claim every phone in phones {
    agenda.due.get(phone) is some(due)
      and searches.get(phone) is some(search)
      and search.is_idle(net, now, due)
  }

  claim every other: PhoneId {
    phones.has(other) or agenda.due.get(other) == (old agenda).due.get(other)
  }

  // It puts nothing on the agenda that has no search.
  claim if (every phone, _ in (old agenda).due { searches.has(phone) }) {
    every phone, _ in agenda.due { searches.has(phone) }
  }

  for phone in phones { agenda.set(phone, searches[phone].next_due(net, now)) }
}
