// What Pager.run_moment's claims mean, in the order in which it makes them. Each compares the pager
// `before` the moment with the pager `after` it, and with what it `told`. Nothing here runs.
import ./deadline { ends_by }
import ./network { PhoneId, TowerId }
import ./pager { Pager }
import ./passes { comes_first, is_timer_news }
import ./reports { Report, attempts_in, ends_in, pages_at, pages_in }
import ./search { can_ask, reaches }
import ./slots { capacity, is_listening }

// ---- Pages and slots

// A phone is paged only while it's sought, and only when it's listening.
pub spec fn pages_only_listeners(after: Pager, told: [Report]) -> Bool {
  every report in told {
    if report.news is :paged(_) {
      after.searches.has(report.phone) and is_listening(after.net, report.phone, report.moment)
    }
  }
}

// No tower's slot is overfilled.
pub spec fn overfills_no_slot(after: Pager, told: [Report]) -> Bool {
  every tower: TowerId {
    told.count(report => report.news == :paged(tower)) <= capacity(after.net, tower)
  }
}

// A detached phone is never paged.
pub spec fn spares_detached_phones(after: Pager, told: [Report]) -> Bool {
  every report in told { not after.detached.has(report.phone) }
}

// Each page that an attempt has is either reported, once, or still unsent. No other is reported.
pub spec fn accounts_for_each_page(
  before: Pager,
  after: Pager,
  told: [Report],
  cutoff: Int,
) -> Bool {
  every phone, search in after.searches {
    before.searches.get(phone) is some(was) and every tower: TowerId {
      pages_at(told, phone, tower) + Int(search.unsent.has(tower))
        == Int(was.has_page_for(after.net, cutoff, tower))
    }
  }
}

// ---- Attempts and timeouts

// A search widens by one stage just when its attempt has timed out, or at the area repeats for a
// late call. That's reported once.
pub spec fn widens_on_time(before: Pager, after: Pager, told: [Report], cutoff: Int) -> Bool {
  every phone, search in after.searches {
    before.searches.get(phone) is some(was)
      and search.is_same_search(was)
      and Int(search.stage) == Int(was.stage) + Int(was.widens(cutoff))
      and attempts_in(told, phone) == Int(was.tries_again(cutoff))
  }
}

// No attempt is timed out while an answer that came in time may have yet to be passed on.
pub spec fn holds_timers_at_cutoff(before: Pager, told: [Report], cutoff: Int) -> Bool {
  every report in told {
    report.news is :paged(_)
      or before.searches.get(report.phone) is some(was) and was.answer_by <= cutoff
  }
}

// The timeout counts from the last page that was reported, or from the start of a narrower attempt
// that has no tower.
pub spec fn restarts_timeouts(before: Pager, after: Pager, told: [Report], cutoff: Int) -> Bool {
  every phone, search in after.searches {
    only_waits = search.has_no_tower() and search.stage is not :area
    before.searches.get(phone) is some(was)
      and search.answer_by
        == if pages_in(told, phone) > 0 or only_waits and was.widens(cutoff) {
          before.now + after.net.timing.answer_timeout
        } else {
          was.answer_by
        }
  }
}

// A new attempt has no late call, and has paged only once a page of its own is reported.
pub spec fn begins_attempts_afresh(
  before: Pager,
  after: Pager,
  told: [Report],
  cutoff: Int,
) -> Bool {
  every phone, search in after.searches {
    before.searches.get(phone) is some(was) and {
      is_same_attempt = not was.tries_again(cutoff)
      search.has_paged == (is_same_attempt and was.has_paged or pages_in(told, phone) > 0)
        and search.has_late_call == (is_same_attempt and was.has_late_call)
    }
  }
}

// Any report but a page is of a new attempt or an end, and has its search's stage or totals.
pub spec fn reports_timers_truly(before: Pager, after: Pager, told: [Report], cutoff: Int) -> Bool {
  every report in told {
    before.searches.get(report.phone) is some(was)
      and (report.news is :paged(_)
        or is_timer_news(report.news, was, after.net, before.now, cutoff))
  }
}

// ---- Overload

// Data never takes a slot that a voice call could have used.
pub spec fn puts_calls_first(before: Pager, after: Pager, told: [Report]) -> Bool {
  every report in told {
    if report.news is :paged(tower) and after.searches.get(report.phone)?.priority != :voice {
      every _, call in after.searches {
        not (call.priority is :voice
          and call.wants_slots(after.net, before.now)
          and call.unsent.has(tower))
      }
    }
  }
}

// A search ends in overload only for want of room at a working tower, unless even its widest
// attempt has none. So a tower that's out of service never keeps it from one that works.
pub spec fn blames_no_outage(before: Pager, after: Pager, told: [Report]) -> Bool {
  every report in told {
    if report.news is :ended(ending) and ending.cause == :gave_up(:overload) {
      before.searches.get(report.phone) is some(was)
        and ((any tower in was.unsent { capacity(after.net, tower) > 0 })
          or every tower: TowerId { not can_ask(after.net, was.last_tower, :area, tower) })
    }
  }
}

// A page that could be sent is left only if its tower is full, of pages that go before it.
pub spec fn fills_slots_in_order(before: Pager, after: Pager, told: [Report], cutoff: Int) -> Bool {
  every phone, search in after.searches {
    if before.searches.get(phone) is some(was) and was.may_send(after.net, before.now, cutoff) {
      every tower in search.unsent {
        told.count(report => report.news == :paged(tower)) == capacity(after.net, tower)
          and every report in told {
            if report.news == :paged(tower) { comes_first(after.searches, report.phone, phone) }
          }
      }
    }
  }
}

// Patience counts from when an attempt is first turned away. Once it's over, no page is sent.
pub spec fn counts_patience(before: Pager, after: Pager, told: [Report], cutoff: Int) -> Bool {
  every phone, search in after.searches {
    before.searches.get(phone) is some(was) and {
      since = if was.tries_again(cutoff) { none } else { was.held_since }
      if was.may_send(after.net, before.now, cutoff) {
        search.held_since == if since is none and search.needs_room() { before.now } else { since }
      } else {
        search.held_since == since and pages_in(told, phone) == 0
      }
    }
  }
}

// ---- Pages that a call is owed

// No search that a working tower owes a page ends with no answer.
pub spec fn pages_before_no_answer(before: Pager, after: Pager, told: [Report]) -> Bool {
  every report in told {
    if report.news is :ended(ending) and ending.cause == :gave_up(:no_answer) {
      before.searches.get(report.phone) is some(was) and every tower: TowerId {
        capacity(after.net, tower) == 0 or not was.owes_page(after.net, tower)
      }
    }
  }
}

// A page is owed until it's reported.
pub spec fn keeps_owed_pages(before: Pager, after: Pager, told: [Report]) -> Bool {
  every phone, search in after.searches {
    before.searches.get(phone) is some(was) and every tower: TowerId {
      if was.owes_page(after.net, tower) {
        search.owes_page(after.net, tower) or pages_at(told, phone, tower) > 0
      }
    }
  }
}

// A tower has paged for the area's attempt just if that has been reported since it began.
pub spec fn tracks_area_pages(before: Pager, after: Pager, told: [Report], cutoff: Int) -> Bool {
  every phone, search in after.searches {
    before.searches.get(phone) is some(was) and every tower: TowerId {
      had_paged = not was.tries_again(cutoff) and was.has_paged_at(after.net, tower)
      if search.stage is :area and reaches(after.net, search.last_tower, :area, tower) {
        search.has_paged_at(after.net, tower) == (had_paged or pages_at(told, phone, tower) > 0)
      }
    }
  }
}

// ---- Ends of searches

// A search's end is reported once, and no other end is.
pub spec fn reports_each_end_once(before: Pager, after: Pager, told: [Report]) -> Bool {
  every phone: PhoneId {
    ends_in(told, phone) == Int(before.searches.has(phone) and not after.searches.has(phone))
  }
}

// No search's deadline is put off, unless timers are held.
pub spec fn keeps_deadlines(before: Pager, after: Pager, cutoff: Int) -> Bool {
  every phone, search in after.searches {
    before.searches.get(phone) is some(was)
      and (cutoff < before.now
        or ends_by(search, after.net, after.now) <= ends_by(was, after.net, before.now))
  }
}

pub spec fn starts_no_search(before: Pager, after: Pager) -> Bool {
  every phone, _ in after.searches { before.searches.has(phone) }
}

// A search ends just when it's time to give up.
pub spec fn gives_up_on_time(before: Pager, after: Pager, cutoff: Int) -> Bool {
  every phone, was in before.searches {
    after.searches.has(phone) == (was.gives_up(after.net, cutoff) is none)
  }
}

// ---- Rests

// No phone is given a rest without having been paged by the tower that last heard it, and having
// had its time to answer.
pub spec fn rests_only_paged_phones(before: Pager, after: Pager, cutoff: Int) -> Bool {
  every phone, last in after.rests_through {
    before.rests_through.get(phone) == last
      or before.searches.get(phone) is some(was)
        and was.stage is :area
        and was.has_paged
        and was.has_paged_at(after.net, was.last_tower)
        and was.answer_by <= cutoff
  }
}

// A rest begins just when a search ends with no answer to a page from the phone's last tower, and
// is for the next `rest` moments.
pub spec fn begins_rests(before: Pager, after: Pager, cutoff: Int) -> Bool {
  every phone: PhoneId {
    begins = after.net.timing.rest > 0
      and before.searches.get(phone) is some(was)
      and was.is_unanswered_at_last_tower(after.net, cutoff)
    if begins {
      after.rests_through.get(phone) is some(last) and last == before.now + after.net.timing.rest
    } else {
      after.rests_through.get(phone) == before.rests_through.get(phone)
    }
  }
}
