// A diary that an earlier build wrote has to open and replay. So neither the file's layout nor the
// site that a number gives may change.
import codec
import system { FakeDisk, FakeLog }
import ./diary_file
import ./muddle { new_dig }

with Fs, Disk, FileInfo, FileControl = FakeDisk.new(), Log = FakeLog.new()

// The built program saved this, after one dig at each level.
const old_file =
  "4d6f6c652064696172790ad88401f281abeda303381426e82afa823407b692a2020718f26bc0634800c0065505"
    + "a902aa385047c00b0e04c0be3c05c0846f06c0fa9107c043d208c009b909c0dad70ac068ac0bc065ce0c018244"
    + "7ce9ecc066411bffffffff823407b692a3020718f26bc0ac8400c0065505c063480aa702aa385047c0afc604c0"
    + "65ce05c049a806c0dad709c07b150ac0be3c0bc0e0b10c0182447ce9ecc0899b07823407b692a6020718f26bc0"
    + "ac8400c0ac8405c006550ac006550fc0065514c006551819a502aa385047c068ac04c065ce08c0ce7d0ac0dad7"
    + "0ac023ff0b0182447ce9ecc0a36f182a"

test "an old diary opens, each of its digs replays, and it would be written just as it was" {
  contents = codec.from_hex(old_file) else panic("it isn't hex")
  Fs.files["diary"] = contents
  diary = diary_file.load("diary")
  expect diary.entries.map(
    entry => (entry.site.level, entry.site.number, entry.best.score().text())
  )
    == [
      (:bypass, 4294967295, "penalty 20, 0 sharing, 2 moves"),
      (:market, 7, "penalty 14, 0 sharing, 3 moves"),
      (:garden, 42, "penalty 6, 2 sharing, 6 moves"),
    ]
  for entry in diary.entries {
    expect entry.best.follows_from(new_dig(entry.site.level, entry.site.number))
  }

  expect diary_file.encode(diary) == contents
}
