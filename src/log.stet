// A write to the log can block its core, if the log is a file on a failing disk. So lines are left
// in memory, and a core that nobody waits for writes them.
import exec
import io
import system { LogRecord }
import tasks

// Lines are lost while this many are waiting.
const max_waiting = 1_000

const line_added = tasks.Notify.new()

pub locked port Backlog = Lines { add, next }

pub type Lines { waiting: Deque<LogLine> = Deque(), lost: Int = 0 }

pub fn Lines.new() -> Lines { Lines {} }

fn Lines.add(edit self, take line: LogLine) {
  if @waiting.size < max_waiting { @waiting.push_back(line) } else { @lost += 1 }
  line_added.wake_all()
}

fn Lines.next(edit self) -> LogLine? {
  if @lost == 0 or not @waiting.is_empty() { return @waiting.pop_front() }
  "the log fell behind, and lost {replace(edit @lost, 0)} of its lines"
}

// A log that only adds to the backlog.
pub data Deferred {}

pub Deferred is Log {
  fn line(self, line: LogLine) { Backlog.add(line) }

  fn record(self, record: LogRecord) {
    line = record.text()
    if not line.is_empty() { Backlog.add(line) }
  }

  forward is_enabled
}

pub port Output {
  write(line: LogLine)
}

// Without a file, lines go to the ordinary log.
pub type Destination { file: system.OpenFile? = none }

// The runtime and the store write some warnings straight to standard error, and can't be given a
// deferred log. They don't wait for a pipe, but would for a file. So a file is opened afresh, for
// the deferred lines and for reports of crashes, and those warnings are lost.
pub fn open() -> Destination {
  if (io.stat("/dev/stderr") catch _ { none })?.kind != :file { return Destination {} }

  file = take_over_file()
  if file is none {
    Log.line("WARNING: can't reopen the log's file, so clients may wait for it")
  }

  Destination { file }
}

fn take_over_file() -> system.OpenFile? {
  :ok(file) = FileControl.open_append(:path("/dev/stderr"), 0o600) else return none
  :ok(stream) = Exec.standard_stream(:error) else return none
  _ = FileControl.set_crash_log(file)
  Net.close(stream)  // This puts /dev/null in its place.
  file
}

pub Destination is Output {
  fn write(self, line: LogLine) {
    file = @file else return Log.line(line)
    _ = FileControl.append(file, "{line}\n")
  }
}

// Writes each line as it comes, until it's canceled.
pub fn write_lines() {
  while line_added.wait_for_item(() => Backlog.next()) is :ok(line) { Output.write(line) }
}

// Writes the lines that are left, but begins none after a second.
pub fn flush() {
  give_up_at = Clock.monotonic() + 1s
  while Clock.monotonic() < give_up_at and Backlog.next() is some(line) { Output.write(line) }
}
