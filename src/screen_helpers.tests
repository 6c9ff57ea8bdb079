// Types into the whole view with no terminal, and has the plans and keys that its tests share.
import extra/term_ui as ui
import ./app { App, Plan }
import ./helpers { one_each }
import ./sample { sketch }
import ./view { View }

pub const up = "\x1b[A"
pub const down = "\x1b[B"
pub const right = "\x1b[C"
pub const left = "\x1b[D"
pub const page_up = "\x1b[5~"
pub const page_down = "\x1b[6~"
pub const erase_line = "\x15"

pub fn galley() -> Plan {
  Plan { room: sketch(["X#..F", "1...."]), work: one_each(["Fridge, Pass"]) }
}

// These keys carry the galley's fridge to the counter beside its pass.
pub const move_fridge = "2llll\rhhh\r"

// A plan that's open on a screen, which starts at 80 by 24.
pub data OpenPlan { state: App, view: View, session: ui.Session }

pub fn OpenPlan.new(plan: Plan) -> OpenPlan {
  state = App.new(plan)
  OpenPlan { view: View.new(state), state, session: ui.Session.new((80, 24)) }
}

// Handles the keys and timers that are due, and returns the text on the screen.
pub fn OpenPlan.render(edit self) -> Text {
  @session
    .render((edit provider) => with ui.View = edit provider { @view.show(edit @state) })
    .text()
}

// The text on the screen just after these keys, with each run of spaces shortened to one.
pub fn OpenPlan.press(edit self, keys: Str) -> Text {
  @session.send_keys(keys, uses_alt: false)
  _ = @render()
  @wait(1ms)
}

// The same, after this much time. Each timer fires once at most.
pub fn OpenPlan.wait(edit self, time: Duration) -> Text {
  @session.advance(time)
  @render().lines().map(line => line.words().list().join(" ")).join("\n")
}

pub data Typed { plan: Plan, screen: Text }

// Opens the plan and presses these keys.
pub fn after(keys: Str, plan: Plan = galley()) -> Typed {
  var opened = OpenPlan.new(plan)
  screen = opened.press(keys)
  Typed { plan: opened.state.plan, screen }
}

// What Compare shows after these keys, once the replay has ended.
pub fn compared(keys: Str, plan: Plan = sample.plan()) -> Text {
  var opened = OpenPlan.new(after(keys, plan).plan)
  opened.state.advance_comparison(1000)
  opened.press("5")
}
