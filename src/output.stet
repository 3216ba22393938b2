// Stands between the game and its terminal, which may stop taking output at any time.
//
// std/terminal and extra/term_ui write in ways that would then stop the whole program, even after a
// signal. Here their output goes into a backlog, and is sent by a wait that a signal can end.
import screen_io { ScreenIo }

pub shared port Backlog = Unsent { add, bytes, remove, allow_flush, take_flush }

pub type Unsent { queued: List<u8> = [], may_flush: Bool = false }

pub fn Unsent.new() -> Unsent { Unsent {} }

fn Unsent.add(edit self, data: [u8]) { @queued.extend(data) }
fn Unsent.bytes(self) -> List<u8> { @queued }
fn Unsent.remove(edit self, count: Size) { @queued.remove_range(0, count) }
fn Unsent.allow_flush(edit self) { @may_flush = true }

// Hands over the whole backlog if a flush has been allowed, and only once.
fn Unsent.take_flush(edit self) -> List<u8>? {
  if replace(edit @may_flush, false) { replace(edit @queued, []) } else { none }
}

pub data QueuedStdout {}

pub QueuedStdout is Stdout {
  fn write(self, data: [u8]) { Backlog.add(data) }

  fn flush(self) -> Stdout.flush {
    data = Backlog.take_flush() else return :done
    Stdout.write(data)
    Stdout.flush()
  }

  // A frame that's interrupted counts as done, since the backlog keeps the rest of it.
  fn write_unbuffered(self, data: [u8], _more_ms: Int) -> Stdout.write_unbuffered {
    Backlog.add(data)
    unsent = Backlog.bytes()
    result = Stdout.write_unbuffered(unsent, 0)
    Backlog.remove(match result {
      :done | :failed(_) => unsent.size
      :torn(sent) => sent
      :timed_out | :canceled | :malformed => 0
    })

    if result is :failed(_) { result } else { :done }
  }
}

// Call this under a QueuedStdout, just before std/terminal gives the terminal back. That takes a
// flush that can block, so it's only allowed once the terminal has taken the backlog, which by then
// has term_ui's last output. Returns false if that wait was interrupted.
pub fn get_ready_to_leave() -> Bool {
  _ = Stdout.write_unbuffered([], 0)
  is_ready = Backlog.bytes().is_empty()
  if is_ready { Backlog.allow_flush() }
  is_ready
}

// Has Ctrl-Z wait until the terminal can be given back.
pub data QueuedScreen {}

pub QueuedScreen is ScreenIo {
  forward size, palette, is_full_screen, hold, release, draw, write, read, wait_for_resize

  fn suspend(self) -> ScreenIo.suspend {
    if get_ready_to_leave() { ScreenIo.suspend() } else { :canceled }
  }
}
