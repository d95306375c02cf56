// The two passes that a moment makes over the searches that are due: timers, and then pages. A
// third, over every search, follows a tower's going out of service or coming into it.
import ./network { Network, PhoneId, TowerId }
import ./reports { News, Report, ends_in, pages_at, pages_in, attempts_in }
import ./search { Search, reaches }
import ./slots { Page, Slots, booked_at, booked_for, capacity, is_listening, load }

pub type Searches = Map<PhoneId, Search>

// The last moment of each phone's rest, which may be past.
pub type Rests = Map<PhoneId, Int>

// Each search is kept under its own phone.
spec fn is_filed(searches: Searches) -> Bool {
  every phone, search in searches { search.phone == phone }
}

// Every search that has work in this moment is among the phones, which has no phone twice.
spec fn are_due(phones: [PhoneId], searches: Searches, net: Network, now: Int) -> Bool {
  phones.all_distinct(phone => phone)
    and every phone, search in searches { phones.has(phone) or not search.has_work(net, now) }
}

// The search is what's left of `was` once its timers have run, or none if it gave up.
pub spec fn is_after_timers(
  search: Search?,
  was: Search,
  net: Network,
  now: Int,
  cutoff: Int,
) -> Bool {
  match search {
    none => was.gives_up(net, cutoff) is not none
    some(it) if was.tries_again(cutoff) => it.is_next_attempt(was, net, now)
    some(it) => was.gives_up(net, cutoff) is none and it == was
  }
}

// The news is what the search's timers have to say in this moment.
pub spec fn is_timer_news(news: News, was: Search, net: Network, now: Int, cutoff: Int) -> Bool {
  match was.gives_up(net, cutoff) {
    some(reason) => news.is_end_of(was, :gave_up(reason), now)
    none if was.repeats(cutoff) => news is :repeated
    none => was.widens(cutoff) and news is :widened(stage) and Int(stage) == Int(was.stage) + 1
  }
}

// This search's end begins a rest for its phone.
spec fn begins_rest(search: Search?, net: Network, cutoff: Int) -> Bool {
  net.timing.rest > 0 and search is some(it) and it.is_unanswered_at_last_tower(net, cutoff)
}

// Widens, repeats or ends each search whose time has come, and begins the rests that are earned.
pub fn check_timers(
  edit searches: Searches,
  edit rests_through: Rests,
  phones: [PhoneId],
  net: Network,
  now: Int,
  cutoff: Int,
) -> List<Report> {
  proved require is_filed(searches) and are_due(phones, searches, net, now)
  proved require cutoff <= now

  claim every phone, _ in searches { (old searches).has(phone) }
  claim every phone, _ in old searches { searches.has(phone) or phones.has(phone) }
  claim every phone, was in old searches {
    is_after_timers(searches.get(phone), was, net, now, cutoff)
      and ends_in(result, phone) == Int(was.gives_up(net, cutoff) is not none)
      and attempts_in(result, phone) == Int(was.tries_again(cutoff))
  }

  claim every report in result {
    report.moment == now
      and (old searches).get(report.phone) is some(was)
      and is_timer_news(report.news, was, net, now, cutoff)
  }

  claim every phone: PhoneId {
    if begins_rest((old searches).get(phone), net, cutoff) {
      rests_through.get(phone) is some(last) and last == now + net.timing.rest
    } else {
      rests_through.get(phone) == (old rests_through).get(phone)
    }
  }

  var changes = List<Report>()
  for at, phone in phones {
    invariant every other: PhoneId {
      if (old searches).get(other) is some(was) and phones[..at].has(other) {
        is_after_timers(searches.get(other), was, net, now, cutoff)
          and ends_in(changes, other) == Int(was.gives_up(net, cutoff) is not none)
          and attempts_in(changes, other) == Int(was.tries_again(cutoff))
      } else {
        searches.get(other) == (old searches).get(other)
          and ends_in(changes, other) == 0
          and attempts_in(changes, other) == 0
      }
    }

    invariant every report in changes {
      report.moment == now
        and (old searches).get(report.phone) is some(was)
        and is_timer_news(report.news, was, net, now, cutoff)
    }

    invariant every other: PhoneId {
      if phones[..at].has(other) and begins_rest((old searches).get(other), net, cutoff) {
        rests_through.get(other) is some(last) and last == now + net.timing.rest
      } else {
        rests_through.get(other) == (old rests_through).get(other)
      }
    }

    match searches[phone].check_timers(net, now, cutoff) {
      :carry_on => {}
      :widened(stage) => changes.push(Report { moment: now, phone, news: :widened(stage) })
      :repeated => changes.push(Report { moment: now, phone, news: :repeated })
      :gave_up(reason) => {
        search = searches[phone]
        changes.push(reports.ended(search, :gave_up(reason), now))

        // Silence only suggests a flat battery if the tower where the phone should be has paged it.
        if reason is :no_answer and net.timing.rest > 0 and search.has_paged_at_last_tower(net) {
          rests_through[phone] = now + net.timing.rest
        }

        searches.swap_remove(phone)
      }
    }
  }

  changes
}

pub spec fn comes_first(searches: Searches, phone: PhoneId, other: PhoneId) -> Bool {
  searches.get(phone) is some(first)
    and searches.get(other) is some(second)
    and first.goes_before(second)
}

spec fn are_in_order(phones: [PhoneId], searches: Searches) -> Bool {
  every later in 0..phones.size {
    every earlier in 0..later { comes_first(searches, phones[earlier], phones[later]) }
  }
}

// This is the order in which they get slots: the highest priority, and then the oldest search.
pub fn put_in_order(edit phones: List<PhoneId>, searches: Searches) {
  proved require every phone in phones { searches.has(phone) }

  claim is_permutation(phones, old phones) and are_in_order(phones, searches)

  phones.sort_by(phone => (-searches[phone].priority.rank, searches[phone].serial))
}

// The searches that are left after the timers are still in order.
pub proof fn order_is_kept(sorted: [PhoneId], left: [PhoneId], before: Searches, after: Searches) {
  require are_in_order(sorted, before) and left == sorted.filter(phone => after.has(phone))
  require every phone, search in after {
    before.get(phone) is some(was) and search.is_same_search(was)
  }

  claim are_in_order(left, after)
}

pub fn send_pages(
  edit searches: Searches,
  phones: [PhoneId],
  net: Network,
  now: Int,
) -> List<Report> {
  proved require is_filed(searches) and are_due(phones, searches, net, now)
  proved require are_in_order(phones, searches)

  claim every report in result {
    report.news is :paged(_)
      and report.moment == now
      and searches.has(report.phone)
      and is_listening(net, report.phone, now)
  }

  claim every tower: TowerId {
    result.count(report => report.news == :paged(tower)) <= capacity(net, tower)
  }

  claim every phone, _ in searches { (old searches).has(phone) }
  claim every phone, was in old searches {
    searches.get(phone) is some(search)
      and search.is_after_pages(was, pages_in(result, phone), net, now)
      and every tower: TowerId {
        pages_at(result, phone, tower) + Int(search.unsent.has(tower)) == Int(was.unsent.has(tower))
      }
  }

  claim every phone, search in searches {
    if (old searches).get(phone) is some(was) and was.wants_slots(net, now) {
      every tower in search.unsent {
        result.count(report => report.news == :paged(tower)) == capacity(net, tower)
          and every report in result {
            if report.news == :paged(tower) { comes_first(searches, report.phone, phone) }
          }
      }
    }
  }

  var slots = Slots.new(net, now)
  for at, phone in phones {
    invariant every page in slots.pages {
      phones[..at].has(page.phone) and searches.has(page.phone)
    }

    invariant every other: PhoneId {
      if (old searches).get(other) is some(was) and phones[..at].has(other) {
        searches.get(other) is some(search) and is_booked(search, was, slots.pages, net, now)
      } else {
        searches.get(other) == (old searches).get(other)
      }
    }

    invariant every other in phones[..at] {
      if searches.get(other) is some(search)
          and (old searches).get(other) is some(was)
          and was.wants_slots(net, now) {
        every tower in search.unsent {
          load(slots.pages, tower) == capacity(net, tower) and every page in slots.pages {
            if page.tower == tower { comes_first(old searches, page.phone, other) }
          }
        }
      }
    }

    prove every page in slots.pages { comes_first(old searches, page.phone, phone) }
    spec before = slots.pages
    searches[phone].send_pages(edit slots)
    spec added = slots.pages[before.size..]
    prove booked_for(before, phone) == 0
      and every tower: TowerId { booked_at(before, phone, tower) == 0 }
    prove booked_for(slots.pages, phone) == added.size
    prove comes_first(old searches, phone, phone)
    prove every page in added { load(added, page.tower) > 0 }
    prove every page in added { load(before, page.tower) < capacity(net, page.tower) }
    prove every other: PhoneId {
      other == phone or booked_for(slots.pages, other) == booked_for(before, other)
    }

    prove every other: PhoneId {
      every tower: TowerId {
        other == phone or booked_at(slots.pages, other, tower) == booked_at(before, other, tower)
      }
    }
  }

  page_reports(slots.pages, now)
}

// The search is `was` after its turn at the slots, and the pages have just the ones that it sent.
spec fn is_booked(search: Search, was: Search, pages: [Page], net: Network, now: Int) -> Bool {
  search.is_after_pages(was, booked_for(pages, was.phone), net, now) and every tower: TowerId {
    booked_at(pages, was.phone, tower) + Int(search.unsent.has(tower)) == Int(was.unsent.has(tower))
  }
}

fn page_reports(pages: [Page], now: Int) -> List<Report> {
  claim every phone: PhoneId { pages_in(result, phone) == booked_for(pages, phone) }
  claim every phone: PhoneId {
    every tower: TowerId {
      pages_at(result, phone, tower) == booked_at(pages, phone, tower)
    }
  }

  pages.map(page => Report { moment: now, phone: page.phone, news: :paged(page.tower) })
}

// The tower has just gone out of service or come into it, as the network shows. Returns the phones
// whose searches may now be due at another moment.
pub fn change_service(
  edit searches: Searches,
  tower: TowerId,
  net: Network,
  now: Int,
) -> List<PhoneId> {
  proved require every _, search in searches {
    if search.unsent.has(tower) {
      capacity(net, tower) == 0 and reaches(net, search.last_tower, search.stage, tower)
    }
  }

  claim every phone, _ in searches { (old searches).has(phone) }
  claim every phone, was in old searches {
    searches.get(phone) is some(search)
      and search.follows(was, tower, net, now)
      and (result.has(phone) or search.unsent.is_empty() == was.unsent.is_empty())
  }

  claim every phone in result { searches.has(phone) }

  is_working = net.towers[tower].capacity > 0
  var moved = List<PhoneId>()
  for phone, edit search in searches {
    invariant every other, was in old searches {
      searches.get(other) is some(it)
        and if _rest.has(other) {
          it == was
        } else {
          it.follows(was, tower, net, now)
            and (moved.has(other) or it.unsent.is_empty() == was.unsent.is_empty())
        }
    }

    had_no_page = search.unsent.is_empty()
    if is_working { search.gain_tower(tower, net) } else { search.lose_tower(tower, net, now) }
    if search.unsent.is_empty() != had_no_page { moved.push(phone) }
  }

  moved
}
