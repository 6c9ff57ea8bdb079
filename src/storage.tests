import file_details
import system { FakeDisk, FakeLog }
import tasks
import ./jobs { Jobs }
import ./layout { Layout }

with Fs, Disk, FileInfo, FileControl = FakeDisk.new(), Log = FakeLog.new()

// The plans in these tests are told apart by the width of their room.
fn plan_of(width: Size) -> Plan { Plan { room: Layout.bare(width, 2), work: Jobs {} } }

fn opened() -> Storage { Storage.open("plan.json", plan_of(1)) }

fn saved_width() -> Size { opened().plan.room.tiles.width }

const changes_in_a_save = 10

test "the faults in these tests reach every change that a save makes to the disk" {
  opened().save(plan_of(2))
  before = Disk.changes_tried
  opened().save(plan_of(3))
  expect before <= changes_in_a_save and Disk.changes_tried - before <= changes_in_a_save
}

test "a power cut during a save leaves the old plan or the new, and the new if it was reported" {
  var file = opened()
  file.save(plan_of(2))
  Disk.power_loss_after = each(0..=changes_in_a_save)
  file.save(plan_of(3)) catch _ {}
  Disk.restart(each(0..4))
  if file.has_saved(plan_of(3)) { expect saved_width() == 3 } else { expect saved_width() is 2 | 3 }
}

test "after a save fails, the next one stores an undo, the same plan or a later edit" {
  var file = opened()
  file.save(plan_of(2))
  Disk.failing_changes = [each(0..=changes_in_a_save)]
  file.save(plan_of(3)) catch _ {}
  Disk.failing_changes = []
  width = each(2, 3, 4)
  file.save(plan_of(width))
  expect saved_width() == width
  Disk.restart(0)
  expect saved_width() == width
}

test "saving recovers from two failures in a row" {
  var file = opened()
  for width in [2, 3] {
    Disk.failing_changes = [each(0..=changes_in_a_save)]
    file.save(plan_of(width)) catch _ {}
  }

  Disk.failing_changes = []
  file.save(plan_of(4))
  expect saved_width() == 4
}

test "a file that can't be read isn't taken for a new plan, or overwritten" {
  var file = opened()
  file.save(plan_of(2))
  Disk.denied = ["plan.json"]
  expect opened() fails io.Error { reason: :denied, .. }
  expect file.save(plan_of(3)) fails io.Error { reason: :denied, .. }
  Disk.denied = []
  expect saved_width() == 2
}

test "of three runs that save at once, one is kept and the others are told" {
  opened().save(plan_of(2))
  file = opened()
  widths: List<Size> = [3, 4, 5]
  were_saved = simulate(only: [], () => tasks.map(widths, width => {
    var mine = copy file
    mine.save(plan_of(width)) catch io.Error { reason: :changed, .. } { return false }
    true
  }))

  kept = saved_width()
  expect widths.has(kept) and were_saved == widths.map(width => width == kept)
}

test "three runs that keep their unsaved plans at once each get a file of their own" {
  file = opened()
  widths: List<Size> = [3, 4, 5]
  paths = simulate(only: [], () => tasks.map(widths, width => file.keep_unsaved(plan_of(width))))
  expect io.list_names(".") == [1, 2, 3].map(number => "plan.json.unsaved-{number}")
  for at, path in paths {
    expect Storage.open(path, plan_of(1)).plan == plan_of(widths[at])
  }
}

test "a name that a folder or a link has isn't free for an unsaved plan" {
  io.make_folders("plan.json.unsaved-1")
  file_details.make_symlink("/tmp/missing", "plan.json.unsaved-2")
  expect opened().keep_unsaved(plan_of(2)).display().ends_with("plan.json.unsaved-3")
  expect not io.exists("/tmp/missing")
}

test "after a power cut, an unsaved plan's file is whole, or is missing and was never named" {
  file = opened()
  Disk.power_loss_after = each(0..=changes_in_a_save)
  named: Path? = file.keep_unsaved(plan_of(2)) catch _ { none }
  Disk.restart(each(0..4))
  if named is not none or io.exists("plan.json.unsaved-1") {
    expect Storage.open("plan.json.unsaved-1", plan_of(1)).plan == plan_of(2)
  }
}
