// One cook's progress through their tickets, and the count of how they spent each turn.
import ./grid { Square }
import ./jobs { Task }
import ./layout { CookNumber }

pub data Tally { steps: Int = 0, waits: Int = 0, work: Int = 0, idle: Int = 0 }

pub fn Tally.turns(self) -> Int { @steps + @waits + @work + @idle }

// What made a cook lose a turn.
pub type Holdup =
  | counter
  | open_door
  | cook(CookNumber)
  | wrong_station
  | in_use_or_full
  | by_choice

// Which of their unserved orders a cook takes for a turn.
pub type Choice = first | second | neither

pub type Cook {
  pub readonly number: CookNumber,
  pub readonly square: Square,
  pub readonly tasks: Frozen<List<Task>>,
  // The stations that they could get to in an empty kitchen.
  pub readonly reach: Frozen<List<Square>>,
  // How many of the tasks are finished, counting from the top until one isn't. So this is the
  // position of the next task of their first unserved order.
  pub readonly done: Size = 0,
  // The position of the next task of their second unserved order, or `tasks.size` if they have
  // none.
  pub readonly second: Size,
  pub readonly choice: Choice = :first,
  // The turns of work that have gone into the current task.
  pub readonly worked: Size = 0,
  pub readonly tally: Tally = Tally {},
  // Why their latest turn was a wait, if it was.
  pub readonly holdup: Holdup? = none,
  // Whether that wait was for an order that they've now put aside.
  pub readonly has_switched: Bool = false,
}
  claim @done <= @second <= @tasks.size
  claim jobs.are_in_stack_order(@tasks[..])
  claim every at in @second..@tasks.size { @tasks[at].order != @tasks[@done].order }
  claim if @done < @tasks.size {
    @current() < @tasks.size and @worked < @tasks[@current()].stage.turns
  } else {
    @worked == 0
  }

  claim if @choice is :neither { @worked == 0 }

// What's left is the rest of the first unserved order, and everything from `second` on.
pub spec fn has_finished(cook: Cook, at: Int) -> Bool {
  at < cook.done or (at < cook.second and cook.tasks[at].order != cook.tasks[cook.done].order)
}

// The turn of work went into the first unfinished task of its order. That task is finished just if
// it has now had all of its turns, and no other is.
pub spec fn has_worked_once(before: Cook, after: Cook) -> Bool {
  current = before.current()
  task = before.tasks.get(current) else return false
  is_last_turn = before.worked + 1 == task.stage.turns
  after.worked == (if is_last_turn { 0 } else { before.worked + 1 })
    and every at, each in before.tasks {
      if each.order == task.order { has_finished(before, at) == (at < current) }
    }
    and every at in 0..before.tasks.size {
      has_finished(after, at) == (has_finished(before, at) or (at == current and is_last_turn))
    }
}

pub fn Cook.new(
  number: CookNumber,
  square: Square,
  take tasks: List<Task>,
  take reach: List<Square>,
) -> Cook {
  proved require jobs.are_in_stack_order(tasks)

  second = end_of_order(tasks, 0)
  Cook { number, square, tasks: Frozen.of(tasks), reach: Frozen.of(reach), second }
}

// The position just past the last task of the order that has a task at this one.
fn end_of_order(tasks: [Task], at: Size) -> Size {
  require at <= tasks.size
  claim at <= result <= tasks.size
  claim every each in at..result { tasks[each].order == tasks[at].order }
  claim if result < tasks.size { tasks[result].order != tasks[at].order }

  var end = at
  while end < tasks.size and tasks[end].order == tasks[at].order { end += 1 }
  end
}

// A cook leaves the kitchen after their last task.
pub fn Cook.is_present(self) -> Bool { @done < @tasks.size }

pub fn Cook.is_working(self) -> Bool { @worked > 0 }

pub fn Cook.is_idle(self) -> Bool { @choice is :neither }

pub fn Cook.has_task(self) -> Bool { @is_present() and not @is_idle() }

// The position of the task that they've taken.
pub fn Cook.current(self) -> Size {
  if @choice is :second { @second } else { @done }
}

pub fn Cook.task(self) -> read Task {
  require @has_task()

  @tasks[@current()]
}

// The next task of each of their first two unserved orders.
pub fn Cook.next_tasks(self) -> List<Task> { [@done, @second].filter_map(at => @tasks.get(at)) }

pub fn Cook.turn_to(edit self, choice: Choice) {
  require not @is_working()
  require choice is not :second or @second < @tasks.size

  @has_switched = @holdup is not none and choice != @choice
  @choice = choice
}

pub fn Cook.step_to(edit self, square: Square) {
  @square = square
  @tally.steps += 1
  @holdup = none
}

pub fn Cook.wait(edit self, holdup: Holdup) {
  @tally.waits += 1
  @holdup = holdup
}

pub fn Cook.idle(edit self) {
  @tally.idle += 1
  @holdup = none
}

pub fn Cook.work(edit self) {
  require @has_task()
  claim has_worked_once(old self, self)
  claim if @worked > 0 {
    @choice == old @choice and @current() == (old self).current()
  }

  if @worked + 1 < @task().stage.turns { @worked += 1 } else { @finish_task() }
  @tally.work += 1
  @holdup = none
}

fn Cook.finish_task(edit self) {
  require @has_task()

  if @choice is :second {
    @second += 1
  } else if @tasks.get(@done + 1)?.order == @tasks[@done].order {
    @done += 1
  } else {
    // The first order is served, so the second takes its place.
    @done = @second
    @second = end_of_order(@tasks, @done)
  }

  @worked = 0
  @choice = :first  // Nobody becomes idle before the next turn starts.
}

// The fixed rule: an idle cook yields to one who isn't, and otherwise the higher number does,
// unless they're in the middle of a task.
pub fn Cook.yields_to(self, other: Cook) -> Bool {
  if @is_idle() != other.is_idle() { return @is_idle() }
  @number > other.number and not @is_working()
}
