// Why every search ends. Each has a deadline, which is never in the past, and which only an arrival
// or a missed moment can put off. Nothing here runs.
import ./network { Listening, Network }
import ./search { Search, patience_for }

// The pager has searches only for its network's phones, so no proof rests on the stand-in.
spec fn listening_of(search: Search, net: Network) -> Listening {
  net.phones.get(Int(search.phone))?.listening else Listening { cycle: 1, offset: 0 }
}

spec fn next_listening(listening: Listening, from: Int) -> Int {
  claim from <= result < from + listening.cycle
  claim result.floor_mod(listening.cycle) == listening.offset
  claim every moment in from..result { moment.floor_mod(listening.cycle) != listening.offset }

  from + (listening.offset - from).floor_mod(listening.cycle)
}

// An attempt may wait for its phone to listen, then for room, and then for an answer.
pub spec fn longest_attempt(search: Search, net: Network) -> Int {
  listening_of(search, net).cycle
    + patience_for(net.timing.patience, search.priority)
    + net.timing.answer_timeout
}

spec fn attempt_ends_by(search: Search, net: Network, now: Int) -> Int {
  earliest = max(now, search.answer_by)
  if search.unsent.is_empty() { return earliest }
  held_since = if search.held_since is some(since) {
    since
  } else {
    next_listening(listening_of(search, net), now)
  }

  patience = patience_for(net.timing.patience, search.priority)
  max(earliest, held_since + patience + net.timing.answer_timeout)
}

// The last moment in which the search could end.
pub spec fn ends_by(search: Search, net: Network, now: Int) -> Int {
  opaque
  attempt_ends_by(search, net, now) + match search.stage {
    :last_tower => 2 * longest_attempt(search, net)
    :neighbors => longest_attempt(search, net)
    :area => 0
  }
}

// The search is for one of the network's phones, and its timers were set no later than `now`.
pub spec fn is_current(search: Search, net: Network, now: Int) -> Bool {
  net.phones.get(Int(search.phone)) is not none
    and search.answer_by <= now + net.timing.answer_timeout
    and (search.held_since is none or search.held_since is some(since) and since <= now)
}

pub proof fn is_within_three_attempts(search: Search, net: Network, now: Int) {
  require is_current(search, net, now)

  claim now <= ends_by(search, net, now) <= now + 3 * longest_attempt(search, net)
}

pub proof fn waiting_keeps_it(search: Search, net: Network, from: Int, until: Int) {
  require is_current(search, net, from) and from <= until and search.is_idle(net, from, until)

  claim ends_by(search, net, until) <= ends_by(search, net, from)

  patience = patience_for(net.timing.patience, search.priority)
  if search.unsent.is_empty() {
    prove search.has_work(net, max(from, search.answer_by))
  } else if search.held_since is some(since) {
    prove since + patience > Int.max_value()
      or search.has_work(net, max(max(from, search.answer_by), since + patience))
  } else {
    prove next_listening(listening_of(search, net), from) >= until
    prove next_listening(listening_of(search, net), until)
      <= next_listening(listening_of(search, net), from)
  }
}

// `timed` is `was` after the moment's timers, and `search` is that after its pages.
pub proof fn a_moment_keeps_it(was: Search, timed: Search, search: Search, net: Network, now: Int) {
  require is_current(was, net, now) and was.gives_up(net, now) is none
  require if was.widens(now) { timed.is_widened(was, net) } else { timed == was }
  require search.is_after_pages(timed, 0, net, now) or search.is_after_pages(timed, 1, net, now)

  claim is_current(search, net, now + 1)
  claim ends_by(search, net, now + 1) <= ends_by(was, net, now)

  prove not was.widens(now) or timed.unsent.has(was.last_tower)
  prove ends_by(timed, net, now) <= ends_by(was, net, now)

  listening = listening_of(was, net)
  prove next_listening(listening, now) == now
    or next_listening(listening, now + 1) <= next_listening(listening, now)
  prove attempt_ends_by(search, net, now + 1) <= attempt_ends_by(timed, net, now)
}
