// All the searches in progress. It has no clock and does no input or output: its caller passes on
// each event, and says when a moment has come.
import ./agenda { Agenda }
import ./deadline { ends_by, is_current }
import ./event_claims
import ./moment_claims
import ./moment_proof
import ./network { Network, Phone, PhoneId, TowerId }
import ./passes { Rests, Searches }
import ./reports { Cause, Ending, NewCapacity, News, Reply, Report }
import ./search { Priority, Search }

pub type Event =
  | arrival(PhoneId, Priority)
  | answer(PhoneId, TowerId)
  | attach(PhoneId?, Phone)  // a new phone has no id yet
  | detach(PhoneId)
  | capacity(TowerId, Size)

pub type Pager {
  pub readonly net: Network,
  pub readonly now: Int = 0,  // the first moment whose slots are still open
  pub readonly searches: Searches = Map(),
  pub readonly last_answers: Map<PhoneId, TowerId> = Map(),  // an attach counts as an answer
  pub readonly detached: Set<PhoneId> = Set(),
  pub readonly rests_through: Rests = Map(),
  searches_started: Int = 0,
  agenda: Agenda,
}
  claim every phone, search in @searches {
    search.phone == phone and search.serial < @searches_started
  }
  // A detached phone is never sought.
  claim every phone, _ in @searches { not @detached.has(phone) }
  // No phone has more than `rest` moments of its rest left, and with a `rest` of 0 none ever rests.
  claim every _, last in @rests_through { @net.timing.rest > 0 and last < @now + @net.timing.rest }
  // No search's timers were set in the future, which is what limits its deadline.
  claim @now >= 0 and every _, search in @searches { is_current(search, @net, @now) }
  // No search waits for a tower that's out of service, and the area's attempt passes over none that
  // works.
  claim every _, search in @searches { search.has_its_towers(@net) }
  // The agenda has every search and nothing else, and none has work before it's due.
  claim every phone, _ in @agenda.due { @searches.has(phone) }
  claim every phone, search in @searches {
    @agenda.due.get(phone) is some(due) and search.is_idle(@net, @now, due)
  }

  // Time never goes back, so a moment's slots can't be filled twice.
  claim every method { @now >= old @now }
  // Only these three change a search, and each has claims about what it reports.
  claim every pub method except [handle, run_moment, stop] { @searches == old @searches }
  // Only an event changes the network, where a phone was last heard from, or whether it's on.
  claim every pub method except [handle] { identical(@net, old @net) }
  claim every pub method except [handle] { @last_answers == old @last_answers }
  claim every pub method except [handle] { @detached == old @detached }
  // Only a moment begins a rest, and only an event cuts one short.
  claim every pub method except [handle, run_moment] { @rests_through == old @rests_through }

pub fn Pager.new(take net: Network) -> Pager {
  claim result.now == 0 and result.searches.is_empty() and result.last_answers.is_empty()
  claim result.detached.is_empty() and result.rests_through.is_empty()

  Pager { net, agenda: Agenda.new() }
}

// An event counts before the timers and the pages of the present moment.
//
// Each claim is marked with the rule of NOTES.md that it states, or as a step towards those rules.
pub fn Pager.handle(edit self, event: Event) -> Reply {
  claim @now == old @now
  claim every report in result.reports {
    event_claims.phone_of(event, old @net) == report.phone and report.moment == @now
  }

  // Arrivals
  claim event_claims.joins_open_search(old self, self, event, result)     // rule 3
  claim event_claims.starts_at_last_tower(old self, self, event, result)  // rule 4
  claim event_claims.gives_a_turn(old self, self, event)                  // step

  // Pages that a call is owed
  claim event_claims.owes_a_call_pages(old self, self, event)  // step
  claim event_claims.keeps_owed_pages(old self, self)          // step
  claim event_claims.keeps_area_pages(old self, self)          // step

  // Answers and attaches
  claim event_claims.ends_search_at_answer(old self, self, event, result)  // rule 5
  claim event_claims.ends_search_at_attach(old self, self, event, result)  // rule 7
  claim event_claims.tracks_last_towers(old self, self, event)             // step
  claim event_claims.tracks_listening(old self, self, event)               // step

  // Detached phones
  claim event_claims.ends_search_at_detach(old self, self, event, result)  // rule 7
  claim event_claims.refuses_if_detached(old self, self, event, result)    // rule 10
  claim event_claims.tracks_detached(old self, self, event)                // step

  // Rests
  claim event_claims.ends_rest_when_heard(old self, self, event)        // rule 12
  claim event_claims.never_refuses_a_call(old self, result)             // rule 13
  claim event_claims.refuses_if_resting(old self, self, event, result)  // step

  // Towers
  claim event_claims.follows_service(old self, self, event)     // step
  claim event_claims.tracks_capacities(old self, self, event)   // step
  claim event_claims.reports_new_capacity(self, event, result)  // step

  // What an event leaves alone
  claim event_claims.keeps_timing_and_tower_count(old self, self)  // step
  claim event_claims.keeps_other_searches(old self, self, event)   // step
  claim event_claims.keeps_other_deadlines(old self, self, event)  // step

  told: List<Report> = match event {
    :arrival(phone, priority) if @refusal(phone, priority) is some(cause) => {
      ending = Ending { cause, priority, arrivals: 1, duration: 0 }
      [@report(phone, :started(priority)), @report(phone, :ended(ending))]
    }
    :arrival(phone, priority) => [@arrive(phone, priority)]
    :answer(phone, tower) => [@hear(phone, tower) else @report(phone, :seen(tower))]
    :attach(known, it) => {
      phone = known else PhoneId(@net.phones.size)
      ended = @hear(phone, it.first_tower)
      @net.put_phone(phone, it)
      after_end(ended, @report(phone, :attached(it.first_tower)))
    }
    :detach(phone) => {
      ended = @end_search(phone, :detached)
      @detached.add(phone)
      after_end(ended, @report(phone, :detached))
    }
    :capacity(tower, pages) => {
      @set_capacity(tower, pages)
      return Reply { new_capacity: NewCapacity { moment: @now, tower, capacity: pages } }
    }
  }

  Reply { reports: told }
}

fn Pager.report(self, phone: PhoneId, news: News) -> Report { Report { moment: @now, phone, news } }

fn after_end(ended: Report?, report: Report) -> List<Report> {
  if ended is some(end) { [end, report] } else { [report] }
}

// Returns why an arrival ends as it starts, if it does. A rest ends no call, since a call can't end
// in no_answer without pages of its own, and nothing that can share a call's search.
fn Pager.refusal(self, phone: PhoneId, priority: Priority) -> Cause? {
  if @detached.has(phone) { return :detached }
  is_resting = @rests_through.get(phone) is some(last) and @now <= last
  if is_resting and priority is not :voice and not @searches.has(phone) {
    return :gave_up(:no_answer)
  }

  none
}

fn Pager.arrive(edit self, phone: PhoneId, priority: Priority) -> Report {
  proved require not @detached.has(phone)

  if edit @searches.get(phone) is some(search) {
    search.join(priority)
    @agenda.set(phone, search.next_due(@net, @now))
    return @report(phone, :joined(search.priority))
  }

  first_tower = @net.phones[phone].first_tower
  last_tower = @last_answers.get(phone) else first_tower
  search = Search.new(@searches_started, phone, last_tower, priority, @net, @now)
  @searches_started += 1
  @agenda.set(phone, search.next_due(@net, @now))
  @searches[phone] = search
  @report(phone, :started(priority))
}

// Notes that the phone is on, and at this tower. Returns the end of its search, if it had one.
fn Pager.hear(edit self, phone: PhoneId, tower: TowerId) -> Report? {
  @last_answers[phone] = tower
  @detached.swap_remove(phone)
  @rests_through.swap_remove(phone)
  @end_search(phone, :found(tower))
}

fn Pager.end_search(edit self, phone: PhoneId, cause: Cause) -> Report? {
  @agenda.cancel(phone)
  reports.ended(try @searches.swap_remove(phone), cause, @now)
}

fn Pager.set_capacity(edit self, tower: TowerId, pages: Size) {
  was_working = @net.towers[tower].capacity > 0
  @net.set_capacity(tower, pages)
  if was_working == (pages > 0) { return }

  moved = passes.change_service(edit @searches, tower, @net, @now)
  reschedule(edit @agenda, @searches, moved, @net, @now)
}

// Returns the next moment that has work in it, or none if there are no searches.
pub fn Pager.next_due(self) -> Int? {
  claim (result is none) == @searches.is_empty()
  claim if result is some(due) { due >= @now and @is_idle_until(due) }

  max(try @agenda.first_moment(), @now)
}

// No search has work in the moments from now until `moment`, so skipping them loses nothing.
pub spec fn Pager.is_idle_until(self, moment: Int) -> Bool {
  every _, search in @searches { search.is_idle(@net, @now, moment) }
}

// Moves on to `moment`, unless that has passed. The slots in between go unused, so a page that was
// due in one waits for its phone's next listening moment.
pub fn Pager.skip_to(edit self, moment: Int) {
  claim @now == max(old @now, moment)

  // A search's deadline stands, unless it had work in a moment that's skipped.
  claim every _, search in @searches {
    if search.is_idle(@net, old @now, @now) {
      ends_by(search, @net, @now) <= ends_by(search, @net, old @now)
    }
  }

  @now = max(@now, moment)

  // Left overdue, these would have the caller run a moment that has no work in it.
  missed = @agenda.take_due(@now - 1)
  reschedule(edit @agenda, @searches, missed, @net, @now)
}

// Ends every search, oldest first.
pub fn Pager.stop(edit self) -> List<Report> {
  claim @searches.is_empty()

  // Each search's end is reported once, and nothing else is.
  claim every phone, _ in old @searches { result.count(report => report.phone == phone) == 1 }
  claim every report in result {
    report.moment == @now
      and (old @searches).get(report.phone) is some(was)
      and report.news.is_end_of(was, :stopped, @now)
  }

  open = @searches.values().sorted_by(search => search.serial)
  spec unsorted = @searches.values()
  prove unsorted.map(search => search.phone) == @searches.keys()
  prove every phone, _ in @searches { unsorted.count(search => search.phone == phone) == 1 }
  prove every phone, _ in @searches { open.count(search => search.phone == phone) == 1 }
  told = open.map(search => reports.ended(search, :stopped, @now))
  prove every phone: PhoneId {
    told.count(report => report.phone == phone) == open.count(search => search.phone == phone)
  }

  @searches.clear()
  @agenda = Agenda.new()
  told
}

// Runs the present moment's timers, fills its slots, and moves on to the next moment.
//
// The `cutoff` is the moment up to which every event has been handled. Any timer that ran out after
// it is held, since an answer may be among the rest, but the pages go ahead.
//
// Each claim is marked with the rule of NOTES.md that it states, or as a step towards those rules.
pub fn Pager.run_moment(edit self, cutoff: Int) -> List<Report> {
  require cutoff <= @now

  claim @now == old @now + 1
  claim every report in result { report.moment == old @now }

  // Pages and slots
  claim moment_claims.pages_only_listeners(self, result)                      // rules 1 and 5
  claim moment_claims.overfills_no_slot(self, result)                         // rule 2
  claim moment_claims.spares_detached_phones(self, result)                    // rule 10
  claim moment_claims.accounts_for_each_page(old self, self, result, cutoff)  // step

  // Attempts and timeouts
  claim moment_claims.widens_on_time(old self, self, result, cutoff)          // rule 4
  claim moment_claims.holds_timers_at_cutoff(old self, result, cutoff)        // rule 15
  claim moment_claims.restarts_timeouts(old self, self, result, cutoff)       // step
  claim moment_claims.begins_attempts_afresh(old self, self, result, cutoff)  // step
  claim moment_claims.reports_timers_truly(old self, self, result, cutoff)    // step

  // Overload
  claim moment_claims.puts_calls_first(old self, self, result)              // rule 6
  claim moment_claims.blames_no_outage(old self, self, result)              // rule 9
  claim moment_claims.fills_slots_in_order(old self, self, result, cutoff)  // step
  claim moment_claims.counts_patience(old self, self, result, cutoff)       // step

  // Pages that a call is owed
  claim moment_claims.pages_before_no_answer(old self, self, result)     // rule 8
  claim moment_claims.keeps_owed_pages(old self, self, result)           // step
  claim moment_claims.tracks_area_pages(old self, self, result, cutoff)  // step

  // Ends of searches
  claim moment_claims.reports_each_end_once(old self, self, result)  // rule 7
  claim moment_claims.keeps_deadlines(old self, self, cutoff)        // rule 7
  claim moment_claims.starts_no_search(old self, self)               // step
  claim moment_claims.gives_up_on_time(old self, self, cutoff)       // step

  // Rests
  claim moment_claims.rests_only_paged_phones(old self, self, cutoff)  // rule 11
  claim moment_claims.begins_rests(old self, self, cutoff)             // step

  proof moment_proof.waits_are_for_working_towers(@searches, @net)

  var due = @agenda.take_due(@now)
  passes.put_in_order(edit due, @searches)
  changes = passes.check_timers(edit @searches, edit @rests_through, due, @net, @now, cutoff)
  spec sorted = due
  spec timed = @searches
  due.retain(phone => @searches.has(phone))

  // The searches that ended are off the agenda, and those that are left are still in order.
  prove every phone, _ in @agenda.due { @searches.has(phone) }
  prove every phone in due { @searches.has(phone) }
  proof passes.order_is_kept(sorted, due, old @searches, timed)

  pages = passes.send_pages(edit @searches, due, @net, @now)

  // These join what the two passes claim into facts about the whole moment.
  proof moment_proof.passes_combine(old @searches, timed, @searches, pages, @net, @now, cutoff)
  proof reports.counts_add_up(changes, pages)

  @now += 1
  reschedule(edit @agenda, @searches, due, @net, @now)
  changes + pages
}

fn reschedule(edit agenda: Agenda, searches: Searches, phones: [PhoneId], net: Network, now: Int) {
  claim every phone in phones {
    agenda.due.get(phone) is some(due)
      and searches.get(phone) is some(search)
      and search.is_idle(net, now, due)
  }

  claim every other: PhoneId {
    phones.has(other) or agenda.due.get(other) == (old agenda).due.get(other)
  }

  // It puts nothing on the agenda that has no search.
  claim if (every phone, _ in (old agenda).due { searches.has(phone) }) {
    every phone, _ in agenda.due { searches.has(phone) }
  }

  for phone in phones { agenda.set(phone, searches[phone].next_due(net, now)) }
}
