// The two passes that a moment makes over the searches that are due: timers, and then pages.
import ./network { Network, PhoneId, TowerId }
import ./reports { Report }
import ./search { Priority, Search, Stage }
import ./slots { Slots, capacity, is_listening }

pub type Searches = Map<PhoneId, Search>

// Each search is kept under its own phone.
spec fn is_filed(searches: Searches) -> Bool {
  every phone, search in searches { search.phone == phone }
}

pub spec fn may_become(was: Search, search: Search, now: Int) -> Bool {
  search.origin() == was.origin()
    and search.priority == was.priority
    and search.arrivals == was.arrivals
    and (search.stage == was.stage
      or was.has_timed_out(now) and Int(search.stage) == Int(was.stage) + 1)
}

pub spec fn reports_end(told: [Report], phone: PhoneId) -> Bool {
  any report in told { report.phone == phone and report.news is :ended(_) }
}

pub fn check_timers(
  edit searches: Searches,
  phones: [PhoneId],
  net: Network,
  now: Int,
) -> List<Report> {
  proved require is_filed(searches)

  claim is_filed(searches)
  claim every phone: PhoneId {
    phones.has(phone) or searches.get(phone) == (old searches).get(phone)
  }

  claim every report in result { report.moment == now and report.news is not :paged(_) }
  claim every phone, search in searches {
    (old searches).get(phone) is some(was) and may_become(was, search, now)
  }

  claim every phone, _ in old searches { searches.has(phone) or reports_end(result, phone) }

  var changes = List<Report>()
  for phone in phones {
    invariant every other, search in searches {
      (old searches).get(other) is some(was)
        and may_become(was, search, now)
        and (search == was or not search.unsent.is_empty() and search.stage != was.stage)
    }

    match searches[phone].check_timers(net, now) {
      :carry_on => {}
      :widened(stage) => changes.push(Report { moment: now, phone, news: :widened(stage) })
      :gave_up(reason) => {
        changes.push(reports.ended(searches[phone], :gave_up(reason), now))
        searches.swap_remove(phone)
      }
    }
  }

  changes
}

pub fn send_pages(
  edit searches: Searches,
  phones: [PhoneId],
  net: Network,
  now: Int,
) -> List<Report> {
  proved require is_filed(searches)

  claim is_filed(searches)
  claim every phone: PhoneId {
    phones.has(phone) or searches.get(phone) == (old searches).get(phone)
  }

  claim every report in result {
    report.moment == now and searches.has(report.phone) and is_listening(net, report.phone, now)
  }

  claim every tower: TowerId {
    result.count(report => report.news == :paged(tower)) <= capacity(net, tower)
  }

  claim every phone: PhoneId {
    progress(searches.get(phone)) == progress((old searches).get(phone))
  }

  var slots = Slots.new(net, now)
  for phone in phones {
    invariant every page in slots.pages { searches.has(page.phone) }
    invariant every other: PhoneId {
      progress(searches.get(other)) == progress((old searches).get(other))
    }

    searches[phone].send_pages(edit slots)
  }

  slots.pages.map(page => Report { moment: now, phone: page.phone, news: :paged(page.tower) })
}

// The parts of a search that sending its pages leaves alone.
spec fn progress(search: Search?) -> (Priority, Int, Stage, (Int, PhoneId, TowerId, Int))? {
  if search is some(it) { (it.priority, it.arrivals, it.stage, it.origin()) } else { none }
}
