// The lemmas that take Pager.run_moment from what its two passes claim to what it claims itself.
// Nothing here runs.
import ./deadline { ends_by, is_current }
import ./network { Network, PhoneId, TowerId }
import ./passes { Searches, is_after_timers }
import ./reports { Report, pages_at, pages_in }
import ./search { can_ask, pages_keep_its_towers, waits_for_a_working_tower }
import ./slots { capacity }

// Each search that waits for room does so at a working tower, unless its widest attempt has none.
pub proof fn waits_are_for_working_towers(searches: Searches, net: Network) {
  require every _, search in searches { search.has_its_towers(net) }

  claim every _, search in searches {
    if search.needs_room() {
      (any tower in search.unsent { capacity(net, tower) > 0 })
        or every tower: TowerId { not can_ask(net, search.last_tower, :area, tower) }
    }
  } by {
    if search.needs_room() { waits_for_a_working_tower(search, net) }
  }
}

// `timed` is what the timers made of `before`, and `after` is that once it has sent these pages.
pub proof fn passes_combine(
  before: Searches,
  timed: Searches,
  after: Searches,
  pages: [Report],
  net: Network,
  now: Int,
  cutoff: Int,
) {
  require cutoff <= now
  require every _, was in before { is_current(was, net, now) and was.has_its_towers(net) }
  require every phone, _ in timed { before.has(phone) }
  require every phone, was in before { is_after_timers(timed.get(phone), was, net, now, cutoff) }
  require every phone, _ in after { timed.has(phone) }
  require every phone, it in timed {
    after.get(phone) is some(search)
      and search.is_after_pages(it, pages_in(pages, phone), net, now)
      and every tower: TowerId {
        pages_at(pages, phone, tower) + Int(search.unsent.has(tower)) == Int(it.unsent.has(tower))
      }
  }

  // Each search that's left has been through both passes.
  claim every phone, search in after {
    before.get(phone) is some(was)
      and timed.get(phone) is some(it)
      and (if was.tries_again(cutoff) { it.is_next_attempt(was, net, now) } else { it == was })
      and search.is_after_pages(it, pages_in(pages, phone), net, now)
  }

  claim every phone, search in after {
    timed.get(phone) is some(it) and every tower: TowerId {
      pages_at(pages, phone, tower) + Int(search.unsent.has(tower)) == Int(it.unsent.has(tower))
    }
  }

  // Whether it had a turn at the slots can be told from how it was before the timers.
  claim every phone, search in after {
    before.get(phone) is some(was)
      and timed.get(phone) is some(it)
      and (not search.needs_room() or was.may_send(net, now, cutoff) == it.wants_slots(net, now))
      and (not search.wants_slots(net, now) or was.may_send(net, now, cutoff))
  }

  // Its deadline stands, unless timers are held.
  claim every phone, search in after {
    before.get(phone) is some(was)
      and is_current(search, net, now + 1)
      and (cutoff < now or ends_by(search, net, now + 1) <= ends_by(was, net, now))
  } by {
    deadline.a_moment_keeps_it(before[phone], timed[phone], search, net, now, cutoff)
  }

  // It still asks the right towers.
  claim every _, it in timed { it.has_its_towers(net) }
  claim every phone: PhoneId {
    every tower: TowerId { pages_at(pages, phone, tower) <= pages_in(pages, phone) }
  }

  claim every phone, search in after { search.has_its_towers(net) } by {
    pages_keep_its_towers(search, timed[phone], pages_in(pages, phone), net, now)
  }
}
