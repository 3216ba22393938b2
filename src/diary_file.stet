// Keeps the diary in a file: a heading, a checksum of the rest, and then the entries.
import bytes
import crc
import io
import system { FsError }
import ./diary { Diary, Outcome, Site, Standing, keeps_entries }

const heading = "Mole diary\n"

// How long a save waits for another game's. The screen stands still meanwhile.
const time_for_turn = 3s

// Why the diary isn't being saved.
pub type Trouble = no_home | damaged | refused(FsError)

// This is short enough for one row of any screen.
pub fn Trouble.warning(self) -> Text {
  why: Text = match self {
    :no_home => "HOME isn't set, and there's no --diary"
    :damaged => "its file is damaged, or isn't a diary"
    :refused(:missing) => "its folder doesn't exist"
    :refused(:not_file | :link) => "it isn't an ordinary file"
    :refused(reason) => "{reason}"
  }

  "The diary isn't being saved: {why}."
}

pub fn load(path: Path) -> Diary fails Trouble {
  claim never uses files except [files.read]

  contents = {
    // The path could name anything, such as a pipe that would never open, or a huge file.
    if io.stat(path)?.kind is some(kind) and kind is not :file | :folder {
      fail Trouble.refused(:not_file)
    }

    file = io.open(path)
    is_empty = file.read_exact(0, 1) is none
    if not is_empty and file.read_exact(0, heading.size) != heading.bytes { fail Trouble.damaged }
    file.read_all()
  } catch io.Error(e) {
    if e.reason is :missing { return Diary.new() }
    fail Trouble.refused(e.reason)
  }

  decode(contents) else fail Trouble.damaged
}

data OnlyLooking {}

// Goes through the start of a save, so that the player hears of trouble before digging.
pub fn check_writable(path: Path) fails Trouble {
  {
    { _ = io.open_to_write(path, create: false) } catch io.Error { reason: :missing, .. } {}
    io.update(path, wait: 0s, _ => fail OnlyLooking {}) catch OnlyLooking(_) {}
  } catch e {
    // It's only busy while another game saves.
    if e.reason is not :busy { fail Trouble.refused(e.reason) }
  }
}

// Enters the dig in the diary that the file holds now, which another game may have added to.
// Returns that diary, and how the dig compares.
pub fn save(path: Path, site: Site, outcome: Outcome) -> (Diary, Standing) fails Trouble {
  claim never uses files except [io.update]

  var saved: (Diary, Standing)? = none
  io.update(path, wait: time_for_turn, contents => {
    (updated, diary, standing) = with_dig(contents, site, outcome)
    saved = (diary, standing)
    updated
  }) catch io.Error(e) {
    fail Trouble.refused(e.reason)
  }

  saved else panic("an update that succeeds has called its closure")
}

// Returns the file's new contents, the diary that they hold, and how the dig compares.
fn with_dig(contents: [u8]?, site: Site, outcome: Outcome) -> (List<u8>, Diary, Standing)
    fails Trouble {
  claim fails == (contents is some(had) and decode(had) is none)
  claim if contents is some(had) and had.is_empty() { succeeds and result.1.entries.size == 1 }
  claim if succeeds {
    decode(result.0) == result.1 and result.1.entries[0].site == site
  }

  claim if succeeds and contents is some(had) and decode(had) is some(before) {
    keeps_entries(before, result.1)
  }

  var diary = if contents is some(had) {
    decode(had) else fail Trouble.damaged
  } else {
    Diary.new()
  }

  standing = diary.enter(site, outcome)
  (encode(diary), diary, standing)
}

pub fn encode(diary: Diary) -> List<u8> {
  claim decode(result) == diary

  body = bytes.encode(diary)
  concat([heading, crc.crc32(0, body).be_bytes(), body])
}

fn decode(contents: [u8]) -> Diary? {
  // A file with no bytes has nothing to lose.
  if contents.is_empty() { return Diary.new() }
  rest = try contents.strip_prefix(heading)
  checksum = try rest.be32(0)
  body = rest[4..]
  if crc.crc32(0, body) != checksum { return none }
  bytes.try_decode<Diary>(body)
}
