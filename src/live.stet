// Runs the pager against the real clock. One task reads events as they come, while another owns the
// pager, keeps its time and prints what it does.
import io
import queue { Queue, Request, Response }
import sockets
import tasks
import ./events
import ./names { Names, Roster }
import ./network { Network }
import ./pager { Event, Pager }
import ./reports { Reply, Report }

// The reader waits once this many events are queued, so a flood of them can't hold up the clock.
const inbox_size = 4096

// How long the last lines may take to be read, after a signal.
const grace = 5s

shared port Inbox = Queue<Event> { handle }

fn inbox(take request: Request<Event>) -> Response<Event> { Inbox.handle(request) }

// Says when each moment is, on the monotonic clock.
data Timetable { start: MonotonicTime, moment_length: Duration }

fn Timetable.present_moment(self) -> Int { (Clock.monotonic() - @start) / @moment_length }

fn Timetable.time_until(self, moment: Int) -> Duration {
  @moment_length * moment - (Clock.monotonic() - @start)
}

// Linux lets a sleep run over by up to 0.5% of its length, which can be many moments. So a long
// wait is made of sleeps that each take half of the time that's left.
fn next_sleep(left: Duration) -> Duration {
  if left > 10ms { left / 2 } else { left }
}

// Runs until the input and every search have ended, and returns how many lines were skipped. A
// signal ends the open searches, and then the program.
pub fn run(take net: Network) -> Int {
  var pager = Pager.new(net)
  (skipped, received) = sockets.until_signal([:int, :term, :hup], grace, () => {
    read_and_work(edit pager) catch io.Error { reason: :canceled, .. } { 0 }
  })

  if received is some(signal) { Signals.exit_with_signal(signal) }
  skipped
}

fn read_and_work(edit pager: Pager) -> Int {
  names = Names.of(pager.net)
  with Inbox = Queue<Event>.new(inbox_size) {
    (_, skipped) = tasks.all(() => work(edit pager), () => read_events(names))
    skipped
  }
}

fn read_events(names: Names) -> Int {
  var input = io.stdin(), roster = Roster.new(names)
  skipped = events.each_line(edit input, words => {
    event = events.parse(roster, words)

    // This is refused only after a cancel, and then the next read fails and ends the task.
    if queue.put(inbox, event) { events.learn_name(edit roster, event) }
  })

  queue.close(inbox)
  skipped
}

spec fn is_printed(made: [Report]) -> Bool {
  any print(_, _, told) returned _ {
    every report in made { told.has(report) }
  }
}

spec fn is_reply_printed(reply: Reply) -> Bool {
  any print(_, replies, _) returned _ { replies.has(reply) }
}

// Each moment that was read from the clock has had its lines printed.
spec fn is_up_to_date() -> Bool {
  after Timetable.present_moment returned _ { print called }
}

// Even if it takes 1% longer, this sleep is over early in the next moment that has work in it.
spec fn ends_in_time(sleep: Duration) -> Bool {
  last Pager.next_due returned none
    or last Timetable.time_until returned left and sleep + sleep / 100 <= max(left, 0s) + 100us
}

fn work(edit pager: Pager) {
  claim before Timer.sleep(sleep) { ends_in_time(sleep) }

  // The moment that's run is always the one that the clock last showed.
  claim before Pager.run_moment(running) {
    last Timetable.present_moment returned shown and running.now == shown
  }

  // From then until its pages are printed, the worker doesn't wait for its log or its input.
  claim before Log.line(_) { is_up_to_date() }
  claim before queue.wait_for_item(_) { is_up_to_date() }

  // Unless printing fails, the searches that are left are stopped, and every report is passed on.
  claim if succeeds { Pager.stop called }
  claim before Pager.stop(_) {
    after Timetable.present_moment returned _ { take_events returned _ }
  }

  claim before Pager.handle(_, _) { not Pager.stop called }
  claim if succeeds {
    after Pager.handle(_, _) returned reply { is_reply_printed(reply) }
  }

  claim if succeeds {
    after Pager.run_moment(_) returned made { is_printed(made) }
  }

  claim if succeeds {
    after Pager.stop(_) returned made { is_printed(made) }
  }

  moment_length = Duration.from_ms(pager.net.timing.moment_ms)
  timetable = Timetable { start: Clock.monotonic(), moment_length }
  var has_input = true
  while has_input or pager.next_due() is not none {
    wait = if pager.next_due() is some(due) {
      next_sleep(timetable.time_until(due))
    } else {
      forever
    }

    // The sleeps and time limits in `tasks` may last a millisecond longer, and Timer's don't.
    if has_input {
      _ = tasks.race(() => Timer.sleep(wait), () => queue.wait_for_item(inbox))
    } else {
      _ = Timer.sleep(wait)
    }

    // When the worker is behind there's no wait above, and the reader still needs its turn.
    if not tasks.yield_now() { break }
    if has_input and wait <= 0s { let_the_reader_catch_up() }

    // A moment that has passed is never run late, since its phones have stopped listening.
    was_due = pager.next_due()
    now = timetable.present_moment()
    pager.skip_to(now)
    var replies = List<Reply>()
    has_input = take_events(edit pager, edit replies)
    told = if pager.next_due() == now { pager.run_moment() } else { List<Report>() }
    print(pager.net, replies, told)
    warn_if_behind(was_due, now)
  }

  // After a cancel, whoever is waiting for a search is told that it's over.
  was_due = pager.next_due()
  now = timetable.present_moment()
  pager.skip_to(now)
  var last = List<Reply>()
  _ = take_events(edit pager, edit last)
  stopped = pager.stop()
  print(pager.net, last, stopped)
  warn_if_behind(was_due, now)
}

// A yield may pass the reader over, or only wake it, and then a search would time out with its
// answer unread. Once it has queued an event it gets no more turns, which would speed up a flood.
fn let_the_reader_catch_up() {
  for _ in 0..2 {
    if tasks.limit_waits(0s, () => queue.wait_for_item(inbox)) { return }
    _ = tasks.sleep(0s)
  }
}

fn warn_if_behind(was_due: Int?, now: Int) {
  if was_due is some(due) and due < now {
    Log.line("pager: fell behind, and went on from moment {due} to {now}")
  }
}

fn next_event() -> tasks.Next<Event> { queue.try_pop(inbox) }

// Handles the events that are waiting. Returns false once there will be no more.
fn take_events(edit pager: Pager, edit replies: List<Reply>) -> Bool {
  claim every Pager.handle(_, _) returned reply { replies.has(reply) }

  // It empties the inbox, and the pager gets each event that was there.
  claim if result { last next_event returned :not_yet } else { last next_event returned :done }
  claim after next_event returned :ok(event) { Pager.handle(event: event) called }

  loop {
    match next_event() {
      :ok(event) => replies.push(pager.handle(event))
      :not_yet => return true
      :done => return false
    }
  }
}

fn print(net: Network, replies: [Reply], told: [Report]) {
  if replies.is_empty() and told.is_empty() { return }
  text = replies.map(reply => reply.lines(net)).join("") + reports.lines(net, told)

  // A signal mustn't cut a line in two, or lose the report of a search's end.
  tasks.uncanceled(forever, () => io.write_stdout(text))
}
