// Types into the built program, PROGRAM, on a terminal of its own, and checks what it draws.
import exec
import io
import net
import settings
import tasks
import extra/tui

// Plays the program's output on `screen`, which is a terminal emulator, until that shows `text`.
fn wait_for(terminal: net.Conn, edit screen: tui.Pane, text: Str) {
  while not screen.frame(0).text().contains(text) {
    output = tasks.limit_waits(30s, () => terminal.next()) catch _ { none }
    _ = screen.push(output else panic("it didn't show {text}, but {screen.frame(0).text()}"))
  }
}

type Ending = quit(exit_code: Int) | close_terminal

// Opens plan.json or the sample, and calls `meanwhile`. Then it types each group of keys, waits for
// the text that goes with it, and ends. It runs in another folder, since the program's limits have
// to allow a plan anywhere.
fn play_after<E>(
  steps: [(Str, Str)],
  ending: Ending,
  is_sample: Bool = false,
  meanwhile: fn() fails E,
) {
  io.make_folders("elsewhere")
  program = settings.program("PROGRAM") else panic("PROGRAM isn't set")
  options = exec.Start {
    input: :terminal,
    output: :terminal,
    folder: "elsewhere",
    rows: 24,
    columns: 80,
    input_permit: exec.any_input(),
  }

  started = if is_sample {
    exec.start("{program}", options)
  } else {
    exec.start("{program} ../plan.json", options)
  }

  :started(child) = take started else panic("it didn't start")
  terminal = Exec.stream(child, :input) else panic("it has no terminal")
  var screen = tui.Pane.new(80, 24, 0)
  wait_for(terminal, edit screen, "Walk the Dinner Rush")
  meanwhile()

  for (keys, text) in steps {
    terminal.add(keys.bytes)
    wait_for(terminal, edit screen, text)
  }

  :quit(exit_code) = ending else {
    Net.close(terminal)
    _ = exec.wait_for_end(child)
    return
  }

  terminal.add("q".bytes)

  // Read to the end, since it can't end while the terminal's buffer is full.
  while tasks.limit_waits(10s, () => terminal.next()) is not none {}
  :exited(code) = exec.wait_for_end(child) else panic("it didn't end cleanly")
  if code != exit_code { panic("it exited with {code}, and not {exit_code}") }
}

fn play(steps: [(Str, Str)], is_sample: Bool = false) {
  play_after(steps, :quit(0), is_sample, () => {})
}

// A hotel's kitchen of 40 by 30 squares, with rows of counters, 12 cooks and 500 orders. `cooking`
// goes after the first stage of each recipe, and `cooling` after the second.
fn hotel(cooking: Str = "", cooling: Str = "") -> Text {
  rows = List.filled_by(
    30,
    y => "\"{(if y % 3 == 2 { ".########." } else { ".........." }).repeat(4)}\"",
  )
  stations = List.filled_by(9, at => {
    door = if at % 3 == 0 { `, "door": "north"` } else { "" }
    "\{\"name\": \"S{at}\", \"x\": {at % 4 * 10 + 4}, \"y\": {at * 3 + 2}{door}}"
  })

  cooks = List.filled_by(12, at => "\{\"number\": {at + 1}, \"x\": {at}, \"y\": 0}")
  recipes = List.filled_by(
    7,
    at => "\"D{at}: S{at}*2{cooking}, S{(at + 3) % 8}*4{cooling}, S{(at + 5) % 8}, S8\"",
  )
  orders = List.filled_by(500, at => "\{\"dish\": \"D{at % 7}\", \"cook\": {at % 12 + 1}}")
  layout = "\"rows\": [{rows.join(",")}], \"stations\": [{stations.join(",")}], \"cooks\": [{cooks.join(",")}]"
  "\{\"layout\": \{{layout}}, \"recipes\": [{recipes.join(",")}], \"orders\": [{orders.join(",")}]}"
}

fn main() {
  // Enter a kitchen from nothing, walk it, and move the grill two squares closer.
  play([
    ("cllllsGrill\r3aToast: grill*2\r4a1", "Order 1: Toast"),
    ("lll  ", "Every dish is served, in 5"),
    ("2\rhh\r5", "Now: 2 fewer steps"),
  ])

  // Both layouts are still there on the next run.
  play([("5", "Now: 2 fewer steps")])

  // A recipe that can't be saved outlives the terminal.
  play_after([("3aSoup: Prep\r", "Not saved")], :close_terminal, () => io.save("plan.json", "Tea"))
  if io.read_text("plan.json") != "Tea" { panic("their file was overwritten") }
  if not io.read_text("plan.json.unsaved-1").contains("Soup") { panic("the recipe was lost") }

  // Of two runs on the sample, the one that edits it second has to keep its recipe in a new file.
  play_after([("3aSoup: Prep\r", "Soup")], :quit(1), is_sample: true, () => {
    play([("3aTea: Coffee\r", "Tea")], is_sample: true)
  })

  saved = io.read_text("elsewhere/sample-cafe.json")
  kept = io.read_text("elsewhere/sample-cafe.json.unsaved-1")
  if not saved.contains("Tea") or saved.contains("Soup") { panic("the sample has {saved}") }
  if not kept.contains("Soup") or kept.contains("Tea") { panic("the unsaved plan has {kept}") }

  io.save("plan.json", hotel())
  play([
    ("aaa", "After turn 3"),
    ("L".repeat(40) + "J".repeat(30), "S7"),
    ("5", "The layouts are the same."),
    ("l".repeat(40) + "k".repeat(30) + "jjj", "S3"),
  ])

  // With the longest cooking time, this replay has some 80,000 turns.
  io.save("plan.json", hotel("+999"))
  play([("a".repeat(100), "You're idle"), ("5", "The layouts are the same.")])

  // Now each dish cooks twice, and they jam, as when S0 needs S3, S3 needs S6 and S6 needs S0.
  io.save("plan.json", hotel("+20", "+20"))
  play([("5", "The layouts are the same.")])
}
