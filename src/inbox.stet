// The worker's input. It's offered a little at a time, so that a flood can't hold up the clock, and
// it knows up to which moment everything that was sent has been offered.
//
// The whole policy for floods is here. An answer may be waiting behind any amount of input, so a
// timeout always waits for all of it. Pages wait only as long as `pages_wait_for_backlog` says.
import io
import streams { LineReader }
import system
import tasks
import ./network { Span }

// This much takes well under a millisecond to handle. It's also all that a terminal holds.
const piece_size = 4096

// The most that Linux lets a pipe hold, unless its administrator raises that.
const largest_pipe = 1 << 20

// While the worker can't print, it reads this far ahead, so that its sender can go on for a while.
const max_read_ahead = 256 << 10

const byte_order_mark = "\u{feff}"

type State =
  | open
  | closed
  | used_up  // it's closed, and its last line has been taken
  | failed(system.FsError)

// How much of the waiting input is handled before a moment's pages.
type PagesWait = for_quick_input | for_all_input

// Waiting for all of a flood would make the pages late. So they do that only just after a hold-up,
// and never in two turns running, since the wait can be a hold-up itself.
table pages_wait_after(previous: PagesWait, is_behind: Bool) -> PagesWait {
  :for_quick_input | true  => :for_all_input
  :for_all_input   | true  => :for_quick_input
  _                | false => :for_quick_input
}

pub type Inbox {
  state: State = :open,
  buffer: List<u8>,      // each read goes through this, and is no larger
  ahead: List<u8> = [],  // what has been read, but isn't on offer yet
  offered: List<u8> = [],
  lines: LineReader,
  offered_until: Int = 0,  // all that was sent before this moment began has been offered
  backlog: Int = 0,        // how much more has to be, for that to be true of `backlog_moment`
  backlog_moment: Int = 0,
  quick_bytes: Int,  // handling this much takes a small part of a moment
  pages_wait: PagesWait = :for_quick_input,
}

pub fn Inbox.new(moment_ms: Span) -> Inbox {
  // All of a file is always waiting, so the worker would never have done with catching up.
  size = if Stdin.stat_file() is :stream { largest_pipe } else { piece_size }
  Inbox {
    buffer: List.filled(size, u8(0)),
    lines: LineReader.new(system.no_limit),
    quick_bytes: piece_size * moment_ms,
  }
}

pub fn Inbox.may_have_more(self) -> Bool { @state is not :used_up }

pub fn Inbox.has_failed(self) -> Bool { @state is :failed(_) }

pub fn Inbox.fail_if_broken(self) {
  if @state is :failed(reason) { fail io.Error { path: "standard input", reason } }
}

// Waits for input, unless it has ended, and returns how many bytes came.
fn Inbox.read(edit self, max_bytes: Int) -> Int {
  if @state is not :open { return 0 }
  match Stdin.read_into(edit @buffer[..max_bytes]) {
    :ok(size) => {
      @ahead.extend(@buffer[..size])
      return size
    }
    :closed => @state = :closed
    :failed(reason) => @state = :failed(reason)
    :malformed => @state = :failed(:other)
    :timed_out | :canceled => {}
  }

  0
}

// A time limit of 0 wouldn't try the read at all, and a short one could pass before it does.
fn Inbox.read_if_waiting(edit self, max_bytes: Int) -> Int {
  tasks.cancel_when(() => @read(max_bytes), () => _ = tasks.sleep(0s))
}

fn Inbox.offer(edit self, size: Int) {
  @offered.extend(@ahead[..size])
  @ahead.remove_range(0, size)
  @backlog = max(@backlog - size, 0)
  if @backlog == 0 { @offered_until = @backlog_moment }
}

// Waits for at most `time`, until there's input to offer.
pub fn Inbox.wait(edit self, time: Duration) {
  // The sleeps and time limits in `tasks` may last a millisecond longer, and Timer's don't.
  if not @may_have_more() {
    _ = Timer.sleep(time)
  } else if @state is :open and @ahead.is_empty() {
    _ = tasks.cancel_when(() => @read(piece_size), () => _ = Timer.sleep(time))
  }
}

pub fn Inbox.offer_next_piece(edit self) { @offer(min(@ahead.size, piece_size)) }

// Each time that the worker wakes, it says whether it has missed a moment that had work in it.
pub fn Inbox.note_pace(edit self, is_behind: Bool) {
  @pages_wait = pages_wait_after(@pages_wait, is_behind)
}

fn Inbox.pages_wait_for_backlog(self) -> Bool {
  @pages_wait is :for_all_input or @backlog <= @quick_bytes
}

// Offers all that has been sent by `now`, if this moment's pages can wait for it. Otherwise it's
// left as a backlog, to be offered piece by piece. No more is taken on until that's nearly done.
pub fn Inbox.catch_up(edit self, now: Int) {
  if not @pages_wait_for_backlog() { return }
  @offer(@backlog)
  @read_all_that_is_waiting()
  @backlog = @ahead.size
  @backlog_moment = now
  if @pages_wait_for_backlog() { @offer(@backlog) }
}

// One read empties a pipe, so a flood can't keep this going. A few more find the end of the input,
// or a terminal's other lines.
fn Inbox.read_all_that_is_waiting(edit self) {
  tasks.uncanceled(forever, () => {
    var size = @read_if_waiting(@buffer.size), more = 0
    while size > 0 and more < piece_size {
      size = @read_if_waiting(piece_size - more)
      more += size
    }
  })
}

// The pager's timers may go this far, since no earlier answer can still be waiting.
pub fn Inbox.cutoff(self) -> Int { @offered_until }

pub fn Inbox.offer_all_that_was_read(edit self) { @offer(@ahead.size) }

// Reads until it's canceled, or is far enough ahead. A short delay isn't worth a backlog.
pub fn Inbox.read_ahead(edit self) {
  if tasks.sleep(10ms) is not :woke { return }
  while @ahead.size < max_read_ahead and @read(piece_size) > 0 {}
}

// Moves on to the next whole line that's on offer, and returns false if there's none.
pub fn Inbox.next_line(edit self) -> Bool {
  is_all = @state is :closed and @ahead.is_empty()
  has_line = @lines.next_from_buffer(edit @offered, is_all) catch _ { panic("a line has no limit") }
  if is_all and not has_line { @state = :used_up }
  has_line
}

pub fn Inbox.line(self) -> [u8] {
  line = @lines.line()
  if @lines.number == 1 { line.strip_prefix(byte_order_mark) else line } else { line }
}
