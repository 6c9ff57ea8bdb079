// These tests run the real main on a fake terminal. Time is simulated, so waiting takes no time.
import sockets { FakeSignals }
import system { FakeDisk, FakeEnv, FakeLog, FakeStdin, FakeStdout }
import tasks
import unix { FakeTerminal }

with Env = FakeEnv.new(),
  Fs, Disk, FileInfo, FileControl = FakeDisk.new(),
  Log = FakeLog.new(),
  Signals = FakeSignals.new(),
  Stdin = FakeStdin { input: [], stays_open: true },
  Stdout, Console = FakeStdout.new(),
  Terminal = FakeTerminal.new()

test "q quits, and the terminal is put back" {
  // If the q were lost, the program would rightly keep running.
  run_as_written()
  Stdin.after(2s, "q")
  expect main() == 0 and Terminal.mode is :normal
  expect Stdout.out.contains("Kitchen")
}

test "Ctrl-C isn't a success" {
  run_as_written()
  Stdin.after(1s, "\x03")
  expect main() == 130
}

test "the terminal is put back after SIGTERM" {
  run_as_written()  // If the signal were lost, the program would rightly keep running.
  Signals.after(1s, :term)
  _ = main()
  expect Terminal.mode is :normal and Signals.exit_signal == :term
}

test "a run with no terminal says so" {
  Terminal.attached = false
  expect main() == 1 and Log.lines.any(line => line.contains("can't use the terminal"))
}

fn saved_orders() -> Int {
  plan_file.decode(io.read("sample-cafe.json")).work.orders.size
}

test "walking the sample writes no file" {
  run_as_written()
  Stdin.after(1s, "aaa5q")
  expect main() == 0 and not io.exists("sample-cafe.json")
}

test "typing that's canceled with Escape changes nothing, and writes no file" {
  run_as_written()
  Stdin.after(1s, "2sWok")
  Stdin.after(2s, "\x1b")
  Stdin.after(3s, "3aTea: Coffee")
  Stdin.after(4s, "\x1b")
  Stdin.after(5s, "\r{"\x7f".repeat(", Pass".size)}")
  Stdin.after(6s, "\x1b")
  Stdin.after(7s, "q")
  expect main() == 0 and io.list_names(".").is_empty()
  for draft in ["Wok", "Tea: Coffee", "Pizza: Fridge"] { expect Stdout.out.contains(draft) }
}

test "the baseline that a look at Compare sets is saved, with no other key" {
  run_as_written()
  io.save("sample-cafe.json", plan_file.encode(Plan { room: sample.cafe(), work: sample.dinner() }))
  Stdin.after(1s, "5")
  Stdin.after(3s, "q")
  _ = tasks.all(
    () => { expect main() == 0 },
    () => {
      _ = tasks.sleep(2s)
      expect plan_file.decode(io.read("sample-cafe.json")).baseline == sample.cafe()
    },
  )
}

test "an edit is there on the next run, however this one ends" {
  run_as_written()
  Stdin.after(1s, "4a{each("q", "\x03")}")
  _ = main()
  Stdin.after(1s, "4a")
  Signals.after(1100ms, :term)
  _ = main()
  expect saved_orders() == sample.dinner().orders.size + 2
}

test "a cooking time reads the same on the next run" {
  run_as_written()
  Stdin.after(1s, "3aStew: Pot*1+999, Pass\rq")
  expect main() == 0 and io.read_text("sample-cafe.json").contains(`"Stew: Pot*1+999, Pass"`)

  shown_before = Stdout.out.size
  Stdin.after(1s, "3")
  Stdin.after(2s, "q")
  expect main() == 0 and Stdout.out[shown_before..].contains("Pot*1+999")
}

test "a file that isn't a plan is left alone" {
  run_as_written()
  io.save("sample-cafe.json", "my novel")
  expect main() == 1 and Log.lines.any(line => line.contains("isn't a valid plan"))
  expect io.read_text("sample-cafe.json") == "my novel"
}

test "edits are saved as they're made, but not over someone else's" {
  run_as_written()
  Stdin.after(1s, "4a")
  Stdin.after(3s, "a")
  Stdin.after(5s, "q")
  _ = tasks.all(
    () => { expect main() == 1 },
    () => {
      _ = tasks.sleep(2s)
      expect saved_orders() == sample.dinner().orders.size + 1
      io.save("sample-cafe.json", "theirs")
    },
  )
  expect io.read_text("sample-cafe.json") == "theirs"
  expect Stdout.out.contains("Not saved") and Stdout.out.contains(`"dish": "Pizza"`)
}

fn recipes_in(path: Path) -> List<Text> {
  plan_file.decode(io.read(path)).work.recipes.map(recipe => recipe.name)
}

// Adds Soup to mine.json after 2 s, when another run has just saved Tea there.
fn run_with_unsaved_soup() -> u8 {
  run_as_written()
  Env.arguments = ["mine.json"]
  Env.trusts_arguments = true
  Stdin.after(2s, "3aSoup: Prep\r")
  (exit_code, _) = tasks.all(
    () => main(),
    () => {
      _ = tasks.sleep(1s)
      io.save("mine.json", `{"layout": {"rows": ["."]}, "recipes": ["Tea: Coffee"]}`)
    },
  )
  exit_code
}

test "a plan that can't be saved is kept in a new file when the terminal is closed" {
  Signals.after(5s, :hup)
  expect run_with_unsaved_soup() == 1 and Stdout.out.contains("Not saved")
  expect recipes_in("mine.json") == ["Tea"] and recipes_in("mine.json.unsaved-1") == ["Soup"]
}

// Arranges for the run to end after 5 s, in each way that it can handle.
fn end_somehow() {
  match each(0..4) {
    0 => Stdin.after(5s, each("q", "\x03"))
    1 => Signals.after(5s, each(:hup, :int, :quit, :term))
    2 => {
      Stdin.after(5s, "2")
      Stdin.stays_open = false
    }
    else => {
      // The terminal can't be put back.
      Stdin.after(5s, "q")
      Terminal.set_input_mode.answer_next(:done(:normal))
      Terminal.set_input_mode.answer_next(:failed(:closed))
    }
  }
}

test "however a run ends, an unsaved plan is printed, and kept in a file that the message names" {
  end_somehow()
  expect run_with_unsaved_soup() == 1 and Stdout.out.contains(`"Soup: Prep"`)
  expect Log.lines.any(
    line => line.contains("printed above") and line.contains("mine.json.unsaved-1")
  )
  expect io.list_names(".") == ["mine.json", "mine.json.unsaved-1"]
  expect recipes_in("mine.json") == ["Tea"] and recipes_in("mine.json.unsaved-1") == ["Soup"]
}

test "an unsaved plan takes the lowest number that's free, and overwrites nothing" {
  taken = [1, 2, 3].filter(_ => each(false, true))
  for number in taken { io.save("mine.json.unsaved-{number}", "{number}") }

  Stdin.after(5s, "q")
  expect run_with_unsaved_soup() == 1

  free = [1, 2, 3, 4].filter(number => not taken.has(number))[0]
  expect recipes_in("mine.json.unsaved-{free}") == ["Soup"]
  expect Log.lines.any(line => line.contains("mine.json.unsaved-{free}"))
  for number in taken {
    expect io.read_text("mine.json.unsaved-{number}") == "{number}"
  }
}

test "if the new file can't be written either, the plan is only printed" {
  Disk.denied = ["mine.json.unsaved-1"]
  Stdin.after(5s, "q")
  expect run_with_unsaved_soup() == 1 and Stdout.out.contains(`"Soup: Prep"`)
  expect Log.lines.any(line => line.contains("can't save the plan, so it's printed above: "))
  Disk.denied = []
  expect io.list_names(".") == ["mine.json"]
}

test "a run whose last save works writes no other file, though an earlier one failed" {
  run_as_written()
  Disk.failing_syncs = 1
  Stdin.after(1s, "4a")
  Stdin.after(1700ms, "q")
  expect main() == 0 and Stdout.out.contains("Not saved")
  expect io.list_names(".") == ["sample-cafe.json"]
}
