import file_details
import system { FakeDisk, FakeLog }
import ./diary { outcome_of }

with Fs, Disk, FileInfo, FileControl = FakeDisk.new(), Log = FakeLog.new()

const garden = Site { level: :garden, number: 42 }
const market = Site { level: :market, number: 42 }

test "a missing file is an empty diary, and looking doesn't make one" {
  check_writable("diary")
  expect load("diary").entries == [] and Fs.files.is_empty()
}

test "a file with no bytes is an empty diary, which looking leaves alone and a save fills" {
  Fs.files["diary"] = []
  check_writable("diary")
  expect load("diary").entries == [] and io.read("diary").is_empty()

  (diary, standing) = save("diary", garden, outcome_of([2, 1, 3], 4))
  expect standing == :first and diary.entries.size == 1 and load("diary") == diary
}

test "a save adds to what the file holds, and reads back" {
  expect save("diary", garden, outcome_of([2, 1, 3], 4)).1 == :first
  expect save("diary", market, outcome_of([1, 2, 3], 9)).1 == :first
  (diary, standing) = save("diary", garden, outcome_of([2, 1, 3], 3))
  check_writable("diary")
  expect standing == :new_best and load("diary") == diary
  expect diary.entries.map(entry => (entry.site, entry.digs)) == [(garden, 2), (market, 1)]
}

test "a file with any byte changed, cut short or added to is damaged, and is left alone" {
  _ = save("diary", garden, outcome_of([2, 1, 3], 2))
  whole = io.read("diary")
  var samples: List<List<u8>> = [whole + [0], copy "shopping list".bytes]
  for at in 0..whole.size {
    var changed = copy whole
    changed[at] ^= 1
    samples.push(changed)
    if at > 0 { samples.push(copy whole[..at]) }
  }

  for sample in samples {
    Fs.files["diary"] = sample
    expect load("diary") fails :damaged
    expect save("diary", market, outcome_of([1, 2, 3], 1)) fails :damaged
    expect io.read("diary") == sample
  }
}

test "the diary may be a link, even to a file that's yet to be made" {
  file_details.make_symlink("elsewhere", "diary")
  expect load("diary").entries == []
  check_writable("diary")
  (diary, _) = save("diary", garden, outcome_of([2, 1, 3], 2))
  expect load("elsewhere") == diary
}

test "a full disk leaves the file as it was" {
  _ = save("diary", garden, outcome_of([2, 1, 3], 2))
  before = io.read("diary")
  Fs.free_bytes = 0
  expect save("diary", market, outcome_of([1, 2, 3], 1)) fails :refused(:full)
  expect io.read("diary") == before
}

test "trouble with the file or its folder is found before any save" {
  expect check_writable("nowhere/diary") fails :refused(:missing)

  _ = save("diary", garden, outcome_of([2, 1, 3], 2))
  Fs.denied = ["diary"]
  expect load("diary") fails :refused(:denied)
  expect check_writable("diary") fails :refused(:denied)
}

test "a power cut at any point of a save leaves the old diary or the new one" {
  (before, _) = save("diary", garden, outcome_of([2, 1, 3], 2))
  var after = copy before
  _ = after.enter(market, outcome_of([1, 2, 3], 1))

  Disk.power_loss_after = each(0..12)
  is_saved = (save("diary", market, outcome_of([1, 2, 3], 1)).0 == after) catch _ { false }
  Disk.restart(each(0..10))
  expect load("diary") == after or (not is_saved and load("diary") == before)
}
