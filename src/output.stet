// Stands between the game and its terminal, which may stop taking output at any time.
//
// std/terminal and extra/term_ui write in ways that would then stop the whole program, even after a
// signal. Here their output goes into a backlog, and is sent by a wait that a signal can end.
import screen_io { ScreenIo }
import system { FsError }
import tasks

// A send that takes this long was refused. A busy machine could explain a shorter wait.
const refusal_time = 25ms

// The output that the terminal has yet to take.
pub shared port Backlog = BacklogState {
  add,
  is_empty,
  start_send,
  end_send,
  was_refused_since,
  allow_one_flush,
  take_flush,
}

pub type BacklogState {
  bytes: List<u8> = [],
  may_flush: Bool = false,
  sending_since: MonotonicTime? = none,
  // When the terminal last stopped refusing its output.
  refused_until: MonotonicTime? = none,
}

pub fn BacklogState.new() -> BacklogState { BacklogState {} }

fn BacklogState.add(edit self, data: [u8]) { @bytes.extend(data) }
fn BacklogState.is_empty(self) -> Bool { @bytes.is_empty() }

// Returns the bytes to send.
fn BacklogState.start_send(edit self, now: MonotonicTime) -> List<u8> {
  @sending_since = now
  @bytes
}

fn BacklogState.end_send(edit self, sent: Size, now: MonotonicTime) {
  @bytes.remove_range(0, sent)
  if @sending_since.take() is some(start) and now - start >= refusal_time { @refused_until = now }
}

fn BacklogState.was_refused_since(self, time: MonotonicTime) -> Bool {
  @sending_since is not none or (@refused_until is some(end) and end > time)
}

// std/terminal gives the terminal back with a flush, which can block. So a flush does nothing
// unless this has been called. Call it only when the terminal has just taken the whole backlog.
pub fn BacklogState.allow_one_flush(edit self) { @may_flush = true }

// Hands over the whole backlog if a flush has been allowed, and only once.
fn BacklogState.take_flush(edit self) -> List<u8>? {
  if replace(edit @may_flush, false) { replace(edit @bytes, []) } else { none }
}

// Sending has a port of its own, since code under a BacklogStdout can't reach the real Stdout.
pub port BacklogSender {
  // Waits until the terminal has taken the backlog. If it's interrupted, the rest stays there.
  send() within forever -> done | failed(FsError)
}

pub data StdoutSender {}

pub StdoutSender is BacklogSender {
  fn send(self) -> BacklogSender.send {
    backlog = Backlog.start_send(Clock.monotonic())
    result = Stdout.write_unbuffered(backlog, 0)
    sent = match result {
      :done | :failed(_) => backlog.size
      :torn(size) => size
      :timed_out | :canceled | :malformed => 0
    }

    Backlog.end_send(sent, Clock.monotonic())
    if result is :failed(reason) { :failed(reason) } else { :done }
  }
}

// Returns false if the wait was interrupted before the terminal had taken it all.
fn send_backlog() -> Bool {
  _ = BacklogSender.send()
  Backlog.is_empty()
}

// Sends the backlog, however long that takes. But after a signal, whether that came before the call
// or during it, the terminal has only `time_to_thaw` more. Returns false if it's still frozen.
pub fn wait_for_terminal(time_to_thaw: Duration) -> Bool {
  if send_backlog() { return true }
  tasks.uncanceled(time_to_thaw, send_backlog)
}

// Says whether the terminal is refusing its output, or has done within this long.
pub fn was_refused_within(time: Duration) -> Bool {
  Backlog.was_refused_since(Clock.monotonic() - time)
}

pub data BacklogStdout {}

pub BacklogStdout is Stdout {
  fn write(self, data: [u8]) { Backlog.add(data) }

  fn flush(self) -> Stdout.flush {
    data = Backlog.take_flush() else return :done
    Stdout.write(data)
    Stdout.flush()
  }

  // A frame that's interrupted counts as done, since the backlog keeps the rest of it.
  fn write_unbuffered(self, data: [u8], _more_ms: Int) -> Stdout.write_unbuffered {
    Backlog.add(data)
    match BacklogSender.send() {
      :failed(reason) => :failed(reason)
      :done | :timed_out | :canceled | :malformed => :done
    }
  }
}

// Has Ctrl-Z wait until the terminal can be given back.
pub data BacklogScreen {}

pub BacklogScreen is ScreenIo {
  forward size, palette, is_full_screen, hold, release, draw, write, read, wait_for_resize

  fn suspend(self) -> ScreenIo.suspend {
    if not send_backlog() { return :canceled }
    Backlog.allow_one_flush()
    ScreenIo.suspend()
  }
}
