// Stands between the game and its terminal, which may stop taking output at any time.
//
// std/terminal and extra/term_ui write in ways that would then stop the whole program, even after a
// signal. Here their output goes into a backlog, and is sent by a wait that a signal can end.
import screen_io { ScreenIo }

// A send that takes this long was refused. A busy machine could explain a shorter wait.
const refusal_time = 25ms

pub shared port Backlog = Unsent {
  add,
  is_empty,
  start_send,
  end_send,
  was_refused_since,
  allow_flush,
  take_flush,
}

pub type Unsent {
  queued: List<u8> = [],
  may_flush: Bool = false,
  sending_since: MonotonicTime? = none,
  // When the terminal last stopped refusing its output.
  refused_until: MonotonicTime? = none,
}

pub fn Unsent.new() -> Unsent { Unsent {} }

fn Unsent.add(edit self, data: [u8]) { @queued.extend(data) }
fn Unsent.is_empty(self) -> Bool { @queued.is_empty() }
fn Unsent.allow_flush(edit self) { @may_flush = true }

// Returns the bytes to send.
fn Unsent.start_send(edit self, now: MonotonicTime) -> List<u8> {
  @sending_since = now
  @queued
}

fn Unsent.end_send(edit self, sent: Size, now: MonotonicTime) {
  @queued.remove_range(0, sent)
  if @sending_since.take() is some(start) and now - start >= refusal_time { @refused_until = now }
}

fn Unsent.was_refused_since(self, time: MonotonicTime) -> Bool {
  @sending_since is not none or (@refused_until is some(end) and end > time)
}

// Hands over the whole backlog if a flush has been allowed, and only once.
fn Unsent.take_flush(edit self) -> List<u8>? {
  if replace(edit @may_flush, false) { replace(edit @queued, []) } else { none }
}

pub data QueuedStdout {}

pub QueuedStdout is Stdout {
  fn write(self, data: [u8]) { Backlog.add(data) }

  fn flush(self) -> Stdout.flush {
    data = Backlog.take_flush() else return :done
    Stdout.write(data)
    Stdout.flush()
  }

  // A frame that's interrupted counts as done, since the backlog keeps the rest of it.
  fn write_unbuffered(self, data: [u8], _more_ms: Int) -> Stdout.write_unbuffered {
    Backlog.add(data)
    unsent = Backlog.start_send(Clock.monotonic())
    result = Stdout.write_unbuffered(unsent, 0)
    sent = match result {
      :done | :failed(_) => unsent.size
      :torn(size) => size
      :timed_out | :canceled | :malformed => 0
    }

    Backlog.end_send(sent, Clock.monotonic())
    if result is :failed(_) { result } else { :done }
  }
}

// Says whether the terminal is refusing its output, or has done within this long.
pub fn was_refused_within(time: Duration) -> Bool {
  Backlog.was_refused_since(Clock.monotonic() - time)
}

// Call this under a QueuedStdout, just before std/terminal gives the terminal back. That takes a
// flush that can block, so it's only allowed once the terminal has taken the backlog, which by then
// has term_ui's last output. Returns false if that wait was interrupted.
pub fn get_ready_to_leave() -> Bool {
  _ = Stdout.write_unbuffered([], 0)
  is_ready = Backlog.is_empty()
  if is_ready { Backlog.allow_flush() }
  is_ready
}

// Has Ctrl-Z wait until the terminal can be given back.
pub data QueuedScreen {}

pub QueuedScreen is ScreenIo {
  forward size, palette, is_full_screen, hold, release, draw, write, read, wait_for_resize

  fn suspend(self) -> ScreenIo.suspend {
    if get_ready_to_leave() { ScreenIo.suspend() } else { :canceled }
  }
}
