// The two passes that a moment makes over the searches that are due: timers, and then pages.
import ./network { Network, PhoneId, TowerId }
import ./reports { News, Report, ends_in, widenings_in }
import ./search { Priority, Search, Stage }
import ./slots { Slots, capacity, is_listening }

pub type Searches = Map<PhoneId, Search>

// Each search is kept under its own phone.
spec fn is_filed(searches: Searches) -> Bool {
  every phone, search in searches { search.phone == phone }
}

// Every search that has work in this moment is among the phones, which has no phone twice.
spec fn are_due(phones: [PhoneId], searches: Searches, net: Network, now: Int) -> Bool {
  phones.all_distinct(phone => phone)
    and every phone, search in searches { phones.has(phone) or not search.has_work(net, now) }
}

// The search is what's left of `was` once its timers have run, or none if it gave up.
spec fn is_after_timers(search: Search?, was: Search, net: Network, now: Int) -> Bool {
  match search {
    none => was.gives_up(net, now) is not none
    some(it) if was.widens(now) => it.is_widened(was, net)
    some(it) => was.gives_up(net, now) is none and it == was
  }
}

// The news is what the search's timers have to say in this moment.
pub spec fn is_timer_news(news: News, was: Search, net: Network, now: Int) -> Bool {
  match was.gives_up(net, now) {
    some(reason) => news.is_end_of(was, :gave_up(reason), now)
    none => was.widens(now) and news is :widened(stage) and Int(stage) == Int(was.stage) + 1
  }
}

pub fn check_timers(
  edit searches: Searches,
  phones: [PhoneId],
  net: Network,
  now: Int,
) -> List<Report> {
  proved require is_filed(searches) and are_due(phones, searches, net, now)

  claim every phone, _ in searches { (old searches).has(phone) }
  claim every phone, was in old searches {
    is_after_timers(searches.get(phone), was, net, now)
      and ends_in(result, phone) == Int(was.gives_up(net, now) is not none)
      and widenings_in(result, phone) == Int(was.widens(now))
  }

  claim every report in result {
    report.moment == now
      and (old searches).get(report.phone) is some(was)
      and is_timer_news(report.news, was, net, now)
  }

  var changes = List<Report>()
  for at, phone in phones {
    invariant every other: PhoneId {
      if (old searches).get(other) is some(was) and phones[..at].has(other) {
        is_after_timers(searches.get(other), was, net, now)
          and ends_in(changes, other) == Int(was.gives_up(net, now) is not none)
          and widenings_in(changes, other) == Int(was.widens(now))
      } else {
        searches.get(other) == (old searches).get(other)
          and ends_in(changes, other) == 0
          and widenings_in(changes, other) == 0
      }
    }

    invariant every report in changes {
      report.moment == now
        and (old searches).get(report.phone) is some(was)
        and is_timer_news(report.news, was, net, now)
    }

    match searches[phone].check_timers(net, now) {
      :carry_on => {}
      :widened(stage) => changes.push(Report { moment: now, phone, news: :widened(stage) })
      :gave_up(reason) => {
        changes.push(reports.ended(searches[phone], :gave_up(reason), now))
        searches.swap_remove(phone)
      }
    }
  }

  changes
}

pub fn send_pages(
  edit searches: Searches,
  phones: [PhoneId],
  net: Network,
  now: Int,
) -> List<Report> {
  proved require is_filed(searches)

  claim is_filed(searches)
  claim every phone: PhoneId {
    phones.has(phone) or searches.get(phone) == (old searches).get(phone)
  }

  claim every report in result { report.news is :paged(_) }
  claim every report in result {
    report.moment == now and searches.has(report.phone) and is_listening(net, report.phone, now)
  }

  claim every tower: TowerId {
    result.count(report => report.news == :paged(tower)) <= capacity(net, tower)
  }

  claim every phone: PhoneId {
    progress(searches.get(phone)) == progress((old searches).get(phone))
  }

  var slots = Slots.new(net, now)
  for phone in phones {
    invariant every page in slots.pages { searches.has(page.phone) }
    invariant every other: PhoneId {
      progress(searches.get(other)) == progress((old searches).get(other))
    }

    searches[phone].send_pages(edit slots)
  }

  slots.pages.map(page => Report { moment: now, phone: page.phone, news: :paged(page.tower) })
}

// The parts of a search that sending its pages leaves alone.
spec fn progress(search: Search?) -> (Priority, Int, Stage, (Int, PhoneId, TowerId, Int))? {
  if search is some(it) { (it.priority, it.arrivals, it.stage, it.origin()) } else { none }
}
