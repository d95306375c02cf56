// Why every search ends. Each has a deadline, which is never in the past, and which only an
// arrival, a missed moment or a held timer can put off. Nothing here runs.
import ./network { Listening, Network }
import ./search { Search, patience_for }

// The pager has searches only for its network's phones, so no proof rests on the stand-in.
spec fn listening_of(search: Search, net: Network) -> Listening {
  net.phones.get(Int(search.phone))?.listening else Listening { cycle: 1, offset: 0 }
}

spec fn next_listening(listening: Listening, from: Int) -> Int {
  claim from <= result < from + listening.cycle
  claim result.floor_mod(listening.cycle) == listening.offset
  claim every moment in from..result { moment.floor_mod(listening.cycle) != listening.offset }

  from + (listening.offset - from).floor_mod(listening.cycle)
}

// An attempt may wait for its phone to listen, then for room, and then for an answer.
pub spec fn longest_attempt(search: Search, net: Network) -> Int {
  listening_of(search, net).cycle
    + patience_for(net.timing.patience, search.priority)
    + net.timing.answer_timeout
}

spec fn attempt_ends_by(search: Search, net: Network, now: Int) -> Int {
  earliest = max(now, search.answer_by)
  if not search.needs_room() { return earliest }
  held_since = if search.held_since is some(since) {
    since
  } else {
    next_listening(listening_of(search, net), now)
  }

  patience = patience_for(net.timing.patience, search.priority)
  max(earliest, held_since + patience + net.timing.answer_timeout)
}

// The last moment in which the search could end.
pub spec fn ends_by(search: Search, net: Network, now: Int) -> Int {
  opaque
  attempt_ends_by(search, net, now) + match search.stage {
    :last_tower => 2 * longest_attempt(search, net)
    :neighbors => longest_attempt(search, net)
    :area => if search.has_late_call { longest_attempt(search, net) } else { 0 }
  }
}

// The search is for one of the network's phones, and its timers were set no later than `now`.
pub spec fn is_current(search: Search, net: Network, now: Int) -> Bool {
  net.phones.get(Int(search.phone)) is not none
    and search.answer_by <= now + net.timing.answer_timeout
    and (search.held_since is none or search.held_since is some(since) and since <= now)
}

pub proof fn is_within_three_attempts(search: Search, net: Network, now: Int) {
  require is_current(search, net, now)

  claim now <= ends_by(search, net, now) <= now + 3 * longest_attempt(search, net)
}

// `timed` is `was` after the timers up to `cutoff`, and `search` is that after its pages.
pub proof fn a_moment_keeps_it(
  was: Search,
  timed: Search,
  search: Search,
  net: Network,
  now: Int,
  cutoff: Int,
) {
  require is_current(was, net, now) and was.gives_up(net, cutoff) is none
  require if was.tries_again(cutoff) { timed.is_next_attempt(was, net, now) } else { timed == was }
  require search.is_after_pages(timed, 0, net, now) or search.is_after_pages(timed, 1, net, now)

  claim is_current(search, net, now + 1)
  claim if cutoff == now { ends_by(search, net, now + 1) <= ends_by(was, net, now) }
}
