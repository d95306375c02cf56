// The worker's lines for standard error. Nothing here waits for room there, except at the very end.
import exec
import net

// A pipe takes this much whole or not at all, so another writer's bytes never land inside a line.
const max_batch = 4096

// While standard error is full, it's tried this often.
pub const retry_after = 50ms

// How long the last warnings may delay the exit.
const last_chance = 2s

// Once standard error is full, this keeps the first batch that didn't fit and the latest one, and
// counts the lines in between.
pub type Warnings { stream: net.ConnId?, unsent: List<u8> = [], dropped: Int = 0, batch: Text = "" }

pub fn Warnings.new() -> Warnings {
  Warnings { stream: if Exec.standard_stream(:error) is :ok(stream) { stream } else { none } }
}

// The line goes out at the next flush, if not before.
pub fn Warnings.add(edit self, warning: LogLine) {
  claim if old @stream is not none { Log.line never called }

  if @stream is none { return Log.line(warning) }
  line = "{warning}\n"
  if @batch.size + line.size > max_batch {
    @flush()
    @dropped += @batch.count("\n")
    @batch.clear()
  }

  @batch.add(line)
}

// After a flush, this says that standard error was full.
pub fn Warnings.are_waiting(self) -> Bool { not @unsent.is_empty() }

// Writes as much as there's room for.
pub fn Warnings.flush(edit self) {
  while @send() {
    if @dropped > 0 {
      noun = if @dropped == 1 { "warning" } else { "warnings" }
      @unsent.extend("pager: dropped {@dropped} {noun} while standard error was full\n")
      @dropped = 0
    } else if not @batch.is_empty() {
      @unsent.extend(@batch)
      @batch.clear()
    } else {
      return
    }
  }
}

// Returns true if nothing is left unsent.
fn Warnings.send(edit self) -> Bool {
  if @unsent.is_empty() { return true }
  if @stream is some(stream) and Net.write_some(stream, @unsent) is :sent(size) {
    @unsent.remove_range(0, size)
  } else {
    @unsent.clear()  // Standard error is closed, so there's nobody to tell.
  }

  @unsent.is_empty()
}

// Gives the last warnings a short time to be read.
pub fn Warnings.finish(edit self) {
  start = Clock.monotonic()
  @flush()
  while @are_waiting() and Clock.monotonic() - start < last_chance {
    _ = Timer.sleep(retry_after)
    @flush()
  }
}
