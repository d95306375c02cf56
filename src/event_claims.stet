// What Pager.handle's claims mean, in the order in which it makes them. Each compares the pager
// `before` the event with the pager `after` it, and with its `reply`. Nothing here runs.
import ./deadline { ends_by }
import ./network { Network, Phone, PhoneId, Tower, TowerId }
import ./pager { Event, Pager }
import ./passes { Searches }
import ./reports { Cause, Ending, NewCapacity, News, Reply, Report }
import ./search { Priority, Search, reaches }
import ./slots { capacity }

// Returns the phone that the event is about. A new one gets the network's next id.
pub spec fn phone_of(event: Event, net: Network) -> PhoneId? {
  match event {
    :arrival(phone, _) | :answer(phone, _) | :detach(phone) => phone
    :attach(known, _) => known else PhoneId(net.phones.size)
    :capacity(_, _) => none
  }
}

spec fn is_owed_a_turn(searches: Searches, phone: PhoneId, priority: Priority) -> Bool {
  priority is :voice or priority.rank > (searches.get(phone)?.priority.rank else 0)
}

// The reports are of the end of the phone's search, if it had one, and then of this news.
spec fn is_end_and_then(told: [Report], was: Search?, cause: Cause, news: News, now: Int) -> Bool {
  match was {
    some(search) =>
      told is [end, last] and end.news.is_end_of(search, cause, now) and last.news == news
    none => told is [only] and only.news == news
  }
}

spec fn is_resting(pager: Pager, phone: PhoneId) -> Bool {
  pager.rests_through.get(phone) is some(last) and last >= pager.now
}

// The phone is on, but its rest leaves this arrival with no search.
spec fn is_ended_by_rest(pager: Pager, phone: PhoneId, priority: Priority) -> Bool {
  is_resting(pager, phone)
    and priority is :data | :background
    and not pager.searches.has(phone)
    and not pager.detached.has(phone)
}

spec fn gets_a_search(pager: Pager, phone: PhoneId, priority: Priority) -> Bool {
  not pager.detached.has(phone) and not is_ended_by_rest(pager, phone, priority)
}

// ---- Arrivals

// An arrival shares the phone's search if there is one, and reports that search's priority.
pub spec fn joins_open_search(before: Pager, after: Pager, event: Event, reply: Reply) -> Bool {
  if event is :arrival(phone, priority) and before.searches.get(phone) is some(was) {
    after.searches.get(phone) is some(search)
      and search.is_joined(was, priority)
      and reply.reports is [report]
      and report.news == :joined(search.priority)
  }
}

// An arrival that has no search to share starts the newest one, which asks just the tower that last
// heard the phone. If that's out of service, it asks none, and its timeout starts.
pub spec fn starts_at_last_tower(before: Pager, after: Pager, event: Event, reply: Reply) -> Bool {
  if event is :arrival(phone, priority)
      and not before.searches.has(phone)
      and gets_a_search(before, phone, priority) {
    after.searches.get(phone) is some(search)
      and reply.reports is [report]
      and report.news == :started(priority)
      and (search.priority, search.arrivals, search.started) == (priority, 1, after.now)
      and (every _, other in before.searches { other.serial < search.serial })
      and search.last_tower
        == (after.last_answers.get(phone) else after.net.phones[phone].first_tower)
      and search.stage is :last_tower
      and search.held_since is none
      and not search.has_paged
      and not search.has_late_call
      and if capacity(after.net, search.last_tower) > 0 {
        search.unsent == [search.last_tower] and search.answer_by <= after.now
      } else {
        search.unsent.is_empty() and search.answer_by == after.now + after.net.timing.answer_timeout
      }
  }
}

// A call, or an arrival that starts a search or raises its priority, is never given up on for
// overload before it has had a turn at the slots, however long the phone sleeps.
pub spec fn gives_a_turn(before: Pager, after: Pager, event: Event) -> Bool {
  if event is :arrival(phone, priority) and is_owed_a_turn(before.searches, phone, priority) {
    not gets_a_search(before, phone, priority)
      or after.searches.get(phone) is some(search)
        and search.is_patient(after.net, after.net.phones[phone].listening.next(after.now))
  }
}

// ---- Pages that a call is owed

// A call is owed a page by every tower of the widest attempt, whenever it comes. The claims of
// run_moment say what becomes of them.
pub spec fn owes_a_call_pages(before: Pager, after: Pager, event: Event) -> Bool {
  if event is :arrival(phone, priority) and gets_a_search(before, phone, priority) {
    after.searches.get(phone) is some(search) and every tower: TowerId {
      is_for_call = priority is :voice and reaches(after.net, search.last_tower, :area, tower)
      if is_for_call { search.owes_page(after.net, tower) }
    }
  }
}

// No event takes an owed page away while the search is open.
pub spec fn keeps_owed_pages(before: Pager, after: Pager) -> Bool {
  every phone, search in after.searches {
    if before.searches.get(phone) is some(was) {
      every tower: TowerId {
        if was.owes_page(before.net, tower) { search.owes_page(after.net, tower) }
      }
    }
  }
}

// No event changes which towers have paged for the area's attempt.
pub spec fn keeps_area_pages(before: Pager, after: Pager) -> Bool {
  every phone, search in after.searches {
    if before.searches.get(phone) is some(was) and search.stage is :area {
      every tower: TowerId {
        if reaches(after.net, search.last_tower, :area, tower) {
          search.has_paged_at(after.net, tower) == was.has_paged_at(before.net, tower)
        }
      }
    }
  }
}

// ---- Answers and attaches

// An answer ends the search, and says so. If there was none, it reports no end.
pub spec fn ends_search_at_answer(before: Pager, after: Pager, event: Event, reply: Reply) -> Bool {
  if event is :answer(phone, tower) {
    not after.searches.has(phone)
      and reply.reports is [report]
      and match before.searches.get(phone) {
        some(was) => report.news.is_end_of(was, :found(tower), after.now)
        none => report.news == :seen(tower)
      }
  }
}

// An attach ends the search too, and is then reported itself.
pub spec fn ends_search_at_attach(before: Pager, after: Pager, event: Event, reply: Reply) -> Bool {
  if event is :attach(_, Phone { first_tower: tower, .. })
      and phone_of(event, before.net) is some(phone) {
    not after.searches.has(phone)
      and is_end_and_then(
        reply.reports,
        before.searches.get(phone),
        :found(tower),
        :attached(tower),
        after.now,
      )
  }
}

// An answer or an attach says where the phone was last heard, and nothing else does.
pub spec fn tracks_last_towers(before: Pager, after: Pager, event: Event) -> Bool {
  every phone: PhoneId {
    after.last_answers.get(phone) == match event {
      :answer(from, tower) if from == phone => tower
      :attach(_, it) if phone_of(event, before.net) == phone => it.first_tower
      else => before.last_answers.get(phone)
    }
  }
}

// A phone listens as its latest attach says.
pub spec fn tracks_listening(before: Pager, after: Pager, event: Event) -> Bool {
  every phone: PhoneId {
    after.net.phones.get(Int(phone)) == match event {
      :attach(_, it) if phone_of(event, before.net) == phone => it
      else => before.net.phones.get(Int(phone))
    }
  }
}

// ---- Detached phones

// A detach ends the search, and is then reported itself.
pub spec fn ends_search_at_detach(before: Pager, after: Pager, event: Event, reply: Reply) -> Bool {
  if event is :detach(phone) {
    not after.searches.has(phone)
      and is_end_and_then(
        reply.reports,
        before.searches.get(phone),
        :detached,
        :detached,
        after.now,
      )
  }
}

// An arrival for a detached phone ends as it starts, and nothing is kept of it.
pub spec fn refuses_if_detached(before: Pager, after: Pager, event: Event, reply: Reply) -> Bool {
  if event is :arrival(phone, priority) and before.detached.has(phone) {
    not after.searches.has(phone)
      and reply.reports is [start, end]
      and start.news == :started(priority)
      and end.news == :ended(Ending { cause: :detached, priority, arrivals: 1, duration: 0 })
  }
}

// A phone is detached from a detach until its next answer or attach.
pub spec fn tracks_detached(before: Pager, after: Pager, event: Event) -> Bool {
  every phone: PhoneId {
    after.detached.has(phone) == match event {
      :detach(it) if it == phone => true
      :answer(_, _) | :attach(_, _) if phone_of(event, before.net) == phone => false
      else => before.detached.has(phone)
    }
  }
}

// ---- Rests

// An answer or an attach ends the phone's rest. No event begins, lengthens or ends any other.
pub spec fn ends_rest_when_heard(before: Pager, after: Pager, event: Event) -> Bool {
  every phone: PhoneId {
    after.rests_through.get(phone) == match event {
      :answer(_, _) | :attach(_, _) if phone_of(event, before.net) == phone => none
      else => before.rests_through.get(phone)
    }
  }
}

// No caller is told that there was no answer before the phone has been paged, and nor is anyone
// whose phone isn't resting.
pub spec fn never_refuses_a_call(before: Pager, reply: Reply) -> Bool {
  every report in reply.reports {
    if report.news is :ended(ending) and ending.cause == :gave_up(:no_answer) {
      ending.priority is not :voice and is_resting(before, report.phone)
    }
  }
}

// Data or background data for a resting phone that has no search ends as it starts, and nothing is
// kept of it.
pub spec fn refuses_if_resting(before: Pager, after: Pager, event: Event, reply: Reply) -> Bool {
  if event is :arrival(phone, priority) and is_ended_by_rest(before, phone, priority) {
    not after.searches.has(phone)
      and reply.reports is [start, end]
      and start.news == :started(priority)
      and end.news
        == :ended(Ending { cause: :gave_up(:no_answer), priority, arrivals: 1, duration: 0 })
  }
}

// ---- Towers

// A new capacity starts and ends no search. It changes them only if the tower goes out of service
// or comes into it.
pub spec fn follows_service(before: Pager, after: Pager, event: Event) -> Bool {
  if event is :capacity(tower, pages) {
    is_same_service = (capacity(before.net, tower) > 0) == (pages > 0)
    (every phone, _ in after.searches { before.searches.has(phone) })
      and every phone, was in before.searches {
        after.searches.get(phone) is some(search)
          and if is_same_service {
            search == was
          } else {
            search.follows(was, tower, after.net, after.now)
          }
      }
  }
}

// A tower has the capacity that it was last given, and nothing else about it changes.
pub spec fn tracks_capacities(before: Pager, after: Pager, event: Event) -> Bool {
  every at, was in before.net.towers {
    after.net.towers[at] == match event {
      :capacity(tower, pages) if Int(tower) == at => Tower { ..was, capacity: pages }
      else => was
    }
  }
}

pub spec fn reports_new_capacity(after: Pager, event: Event, reply: Reply) -> Bool {
  match event {
    :capacity(tower, pages) => reply.new_capacity
      == NewCapacity { moment: after.now, tower, capacity: pages }
    else => reply.new_capacity is none
  }
}

// ---- What an event leaves alone

pub spec fn keeps_timing_and_tower_count(before: Pager, after: Pager) -> Bool {
  after.net.timing == before.net.timing and after.net.towers.size == before.net.towers.size
}

// An event for one phone leaves each other's search alone.
pub spec fn keeps_other_searches(before: Pager, after: Pager, event: Event) -> Bool {
  if phone_of(event, before.net) is some(phone) {
    every other: PhoneId {
      other == phone or after.searches.get(other) == before.searches.get(other)
    }
  }
}

pub spec fn keeps_other_deadlines(before: Pager, after: Pager, event: Event) -> Bool {
  if phone_of(event, before.net) is some(phone) {
    every other, search in after.searches {
      other == phone
        or ends_by(search, after.net, after.now) == ends_by(search, before.net, after.now)
    }
  }
}
