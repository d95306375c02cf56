// Runs the pager against the real clock. One loop waits for the input and for the next moment with
// work in it, and prints what the pager does.
import io
import sockets
import tasks
import unix
import ./events { Feed }
import ./inbox { Inbox }
import ./network { Network }
import ./pager { Event, Pager }
import ./reports { Reply, Report }
import ./warnings { Warnings }

// How long the last lines may take to be read, after a signal.
const grace = 5s

// Says when each moment is, on the monotonic clock.
data Timetable { start: MonotonicTime, moment_length: Duration }

fn Timetable.present_moment(self) -> Int { (Clock.monotonic() - @start) / @moment_length }

fn Timetable.time_until(self, moment: Int) -> Duration {
  @moment_length * moment - (Clock.monotonic() - @start)
}

// Linux lets a sleep run over by up to 0.5% of its length, which can be many moments. So a long
// wait is made of sleeps that each take half of the time that's left.
fn next_sleep(left: Duration) -> Duration {
  if left > 10ms { left / 2 } else { left }
}

// Reading or printing failed, and the worker has said why.
pub type Broken {}

// Runs until the input and every search have ended, and returns how many lines were skipped. A
// signal ends the open searches, and then the program.
pub fn run(take net: Network) -> Int {
  // These wait until standard error has room, and everything else would wait with them.
  claim never uses Log except [Warnings.add]
  claim never uses unix.Stderr
  claim never uses Net.write except [Net.write_some]

  feed = Feed.new(net)
  inbox = Inbox.new(net.timing.moment_ms)
  var worker = Worker { pager: Pager.new(net), inbox, feed, warnings: Warnings.new() }
  (_, received) = sockets.until_signal([:int, :term, :hup], grace, () => {
    worker.work()
    worker.inbox.fail_if_broken()
  }) catch e {
    worker.warnings.add("pager: {e}")
    worker.warnings.finish()
    fail Broken {}
  }

  worker.warnings.finish()
  if received is some(signal) { Signals.exit_with_signal(signal) }
  worker.feed.skipped
}

type Worker { pager: Pager, inbox: Inbox, feed: Feed, warnings: Warnings }

// What the worker does from when it wakes until it has printed.
type Turn {
  now: Int,
  first_missed: Int?,  // the first moment with work in it that has passed without being run
  replies: List<Reply> = [],
  told: List<Report> = [],  // these are printed after the replies
}

spec fn is_printed(made: [Report]) -> Bool {
  any print_and_read_ahead(_, _, told, _) returned _ {
    every report in made { told.has(report) }
  }
}

spec fn is_reply_printed(reply: Reply) -> Bool {
  any print_and_read_ahead(_, replies, _, _) returned _ { replies.has(reply) }
}

// Each moment that was read from the clock has had its lines printed.
spec fn is_up_to_date() -> Bool {
  after Timetable.present_moment returned _ { print_and_read_ahead called }
}

// Even if it takes 1% longer, this sleep is over early in the next moment that has work in it.
spec fn ends_in_time(sleep: Duration) -> Bool {
  last Pager.next_due returned none
    or last Timetable.time_until returned left and sleep + sleep / 100 <= max(left, 0s) + 100us
}

fn Worker.work(edit self) {
  // No quiet wait costs a moment.
  claim before Timer.sleep(sleep) { ends_in_time(sleep) }

  // The moment that's run is always the one that the clock last showed.
  claim before Pager.run_moment(running, _) {
    last Timetable.present_moment returned shown and running.now == shown
  }

  // Its timers go no further than the input's cutoff, and the pager has had all of that.
  claim before Pager.run_moment(_, cutoff) {
    (last Inbox.cutoff returned given and cutoff == given)
      and (after Timetable.present_moment returned _ { Inbox.catch_up returned _ })
      and (after Inbox.catch_up returned _ { Worker.take_events returned _ })
      and (after Inbox.wait returned _ { Worker.take_events returned _ })
      and after Inbox.offer_next_piece returned _ { Worker.take_events returned _ }
  }

  // Until the moment's pages are printed, it doesn't warn that it's behind, or wait for its input.
  claim before Worker.warn_if_behind(_, _) { is_up_to_date() }
  claim before Inbox.wait(_, _) { is_up_to_date() }

  // Unless printing fails, the searches that are left are stopped, and every report is passed on.
  claim if succeeds { Pager.stop called }
  claim before Pager.stop(_) {
    (after Timetable.present_moment returned _ { Worker.take_events returned _ })
      and (after Inbox.offer_next_piece returned _ { Worker.take_events returned _ })
      and after Inbox.offer_all_that_was_read returned _ { Worker.take_events returned _ }
  }

  claim before Pager.handle(_, _) { not Pager.stop called }
  claim if succeeds {
    after Pager.handle(_, _) returned reply { is_reply_printed(reply) }
  }

  claim if succeeds {
    after Pager.run_moment(_, _) returned made { is_printed(made) }
  }

  claim if succeeds {
    after Pager.stop(_) returned made { is_printed(made) }
  }

  moment_length = Duration.from_ms(@pager.net.timing.moment_ms)
  timetable = Timetable { start: Clock.monotonic(), moment_length }
  while @inbox.may_have_more() or @pager.next_due() is not none {
    @inbox.wait(@time_to_wait(timetable))

    // When the worker is behind there's no wait above, and it still has to notice a signal.
    if not tasks.yield_now() or @inbox.has_failed() { break }

    @inbox.offer_next_piece()
    var turn = @begin_turn(timetable)
    if @pager.next_due() == turn.now { @run_moment(edit turn) }
    @warnings.flush()
    @end_turn(turn)
  }

  // After a signal or a failed read, whoever is waiting for a search is told that it's over.
  @inbox.offer_all_that_was_read()
  var last = @begin_turn(timetable)
  last.told = @pager.stop()
  @end_turn(last)
}

// The worker wakes for the next moment that has work in it, and to try its warnings again.
fn Worker.time_to_wait(self, timetable: Timetable) -> Duration {
  sleep = @pager.next_due().map(due => next_sleep(timetable.time_until(due))) else forever
  if @warnings.are_waiting() { min(sleep, warnings.retry_after) } else { sleep }
}

// Moves the pager on to the present moment, and handles the events that are on offer. A moment that
// has passed is never run late, since its phones have stopped listening.
fn Worker.begin_turn(edit self, timetable: Timetable) -> Turn {
  was_due = @pager.next_due()
  now = timetable.present_moment()
  var turn = Turn { now, first_missed: if was_due is some(due) and due < now { due } else { none } }
  @inbox.note_pace(is_behind: turn.first_missed is not none)
  @pager.skip_to(now)
  @take_events(edit turn.replies)
  turn
}

// The input that's waiting goes first, as far as the inbox allows, since it may hold an answer.
fn Worker.run_moment(edit self, edit turn: Turn) {
  @inbox.catch_up(turn.now)
  @take_events(edit turn.replies)
  turn.told = @pager.run_moment(@inbox.cutoff())
}

fn Worker.end_turn(edit self, turn: Turn) {
  print_and_read_ahead(@pager.net, turn.replies, turn.told, edit @inbox)
  @warn_if_behind(turn)
}

fn Worker.warn_if_behind(edit self, turn: Turn) {
  if turn.first_missed is some(missed) {
    @warnings.add("pager: fell behind, and went on from moment {missed} to {turn.now}")
    @warnings.flush()
  }
}

// Handles the events that are on offer.
fn Worker.take_events(edit self, edit replies: List<Reply>) {
  claim every Pager.handle(_, _) returned reply { replies.has(reply) }
  claim every reply in old replies { replies.has(reply) }

  // It takes them all, and the pager gets each one.
  claim last Worker.next_event returned none
  claim after Worker.next_event returned some(event) { Pager.handle(event: event) called }

  while @next_event() is some(event) { replies.push(@pager.handle(event)) }
}

// Returns the next event among the lines that are on offer.
fn Worker.next_event(edit self) -> Event? {
  // No line is left behind.
  claim result is not none or last Inbox.next_line returned false

  while @inbox.next_line() {
    event = @feed.read(@inbox.line(), @pager.net, events.parse, warning => @warnings.add(warning))
    if event is not none { return event }
  }

  none
}

// If the output is read slowly, the input is read meanwhile, so that its sender can go on.
fn print_and_read_ahead(net: Network, replies: [Reply], told: [Report], edit input: Inbox) {
  if replies.is_empty() and told.is_empty() { return }
  text = replies.map(reply => reply.lines(net)).join("") + reports.lines(net, told)
  (_, failure) = tasks.race(() => input.read_ahead(), () => write(text))
  if failure is some(e) { fail e }
}

// A signal mustn't cut a line in two, or lose the report of a search's end.
fn write(text: Str) -> io.Error? {
  tasks.uncanceled(forever, () => io.write_stdout(text)) catch e { return e }
  none
}
