// Runs a list of timed events as fast as it can. The same events always give the same output.
import io
import ./deadline { ends_by, longest_attempt }
import ./events { Feed }
import ./network { Network }
import ./pager { Pager }
import ./reports

// Returns how many lines were skipped.
pub fn run(take net: Network, take input: io.Reader) -> Int {
  // No search is left open, even if reading fails.
  claim if succeeds { finish returned _ }
  claim finish returned _ or Pager.stop called or Pager.handle never called
  claim before Pager.handle(_, _) { not finish called and not Pager.stop called }

  // No moment that has work in it is missed, and no timer is held.
  claim before Pager.skip_to(skipping, moment) { skipping.is_idle_until(moment) }
  claim before Pager.run_moment(running, cutoff) { cutoff == running.now }

  var pager = Pager.new(net), skipped = 0
  io.with_stdout(print => {
    skipped = play(edit pager, edit input, print) catch e {
      stopped = pager.stop()
      print(reports.lines(pager.net, stopped))
      fail e
    }
  })

  skipped
}

fn play(edit pager: Pager, edit input: io.Reader, print: fn([u8]) fails io.Error) -> Int {
  var feed = Feed.new(pager.net)
  while input.read_line() is some(line) {
    (moment, event) = feed.read(
      line,
      pager.net,
      (names, words) => events.parse_timed(names, words, earliest: pager.now),
      warning => Log.line(warning),
    ) else continue

    run_until(edit pager, moment, print)
    reply = pager.handle(event)
    print(reply.lines(pager.net))
  }

  finish(edit pager, print)
  feed.skipped
}

// Each search that's still open was open before, and its deadline hasn't been put off.
spec fn keeps_deadlines(pager: Pager, before: Pager) -> Bool {
  every phone, search in pager.searches {
    before.searches.get(phone) is some(was)
      and ends_by(search, pager.net, pager.now) <= ends_by(was, before.net, before.now)
  }
}

// Runs each moment before `end` that has work in it.
fn run_until(edit pager: Pager, end: Int, print: fn([u8]) fails io.Error) {
  claim if succeeds {
    pager.now == max((old pager).now, end) and keeps_deadlines(pager, old pager)
  }

  // Each moment's reports are all turned into lines.
  claim if succeeds {
    after Pager.run_moment(_, _) returned made {
      any reports.lines(_, told) returned _ { told == made }
    }
  }

  // With no more arrivals, no search lasts longer than three attempts can.
  claim if succeeds {
    every phone, was in (old pager).searches {
      not pager.searches.has(phone) or end <= (old pager).now + 3 * longest_attempt(was, pager.net)
    }
  }

  while pager.next_due() is some(due) and due < end {
    invariant (old pager).now <= pager.now <= max((old pager).now, end)
    invariant keeps_deadlines(pager, old pager)

    pager.skip_to(due)
    told = pager.run_moment(cutoff: pager.now)
    print(reports.lines(pager.net, told))
  }

  pager.skip_to(end)
  prove every _, search in pager.searches {
    pager.now <= ends_by(search, pager.net, pager.now)
  } by {
    deadline.is_within_three_attempts(search, pager.net, pager.now)
  }
}

// Runs until every search has ended. A print may wait forever, so this can't claim to terminate,
// but `decreases` proves that the loop itself does.
fn finish(edit pager: Pager, print: fn([u8]) fails io.Error) {
  claim if succeeds { pager.searches.is_empty() }

  // Each of three attempts has three waits, and a Span is at most 10^9.
  spec horizon = pager.now + 9_000_000_000

  while pager.next_due() is some(due) {
    invariant every _, search in pager.searches { ends_by(search, pager.net, pager.now) <= horizon }
    decreases horizon - pager.now

    // An open search's deadline isn't in the past, so `now` can't pass the horizon.
    prove every _, search in pager.searches { pager.now <= ends_by(search, pager.net, pager.now) }
    run_until(edit pager, due + 1, print)
  }
}
