import system { FakeDisk, FakeLog }
import ./diary { outcome_of }

with Fs, Disk, FileInfo, FileControl = FakeDisk.new(), Log = FakeLog.new()

// Lets a test of the screens have any trouble, with no disk to cause it.
pub fn keeper_with(trouble: Trouble) -> Keeper { Keeper { saving: :unavailable(trouble) } }

const garden = Site { level: :garden, number: 42 }

test "a dig that's entered is saved once" {
  var keeper = Keeper.open("diary")
  keeper.enter(garden, outcome_of([2, 1, 3], 4))
  for _ in 0..2 { keeper.save("diary") }
  expect diary_file.load("diary").entries.map(entry => entry.digs) == [1]
  expect keeper.trouble() is none and keeper.cause_of_loss() is none
}

test "trouble only costs a dig once one is entered" {
  var keeper = Keeper.open(none)
  expect keeper.trouble() == :no_home and keeper.cause_of_loss() is none
  keeper.enter(garden, outcome_of([2, 1, 3], 4))
  expect keeper.cause_of_loss() == :no_home and keeper.diary.entries.size == 1
}
