// The file that a plan is kept in.
import io
import ./app { Plan }
import ./plan_file

pub type Storage {
  path: Path,
  // What this run last read from the file, or wrote to it.
  pub readonly plan: Plan,
  // A plan whose save failed partway, so that the file may hold it instead.
  unconfirmed: Plan? = none,
}

// A missing file stands for `new_plan`, and isn't created until that changes.
pub fn Storage.open(path: Path, new_plan: Plan) -> Storage {
  bytes = io.read(path) catch io.Error { reason: :missing, .. } {
    return Storage { path, plan: new_plan }
  }

  Storage { path, plan: plan_file.decode(bytes) }
}

pub fn Storage.has_saved(self, plan: Plan) -> Bool { plan == @plan and @unconfirmed is none }

// Saves the plan if it's new. This fails rather than overwrite what something else has written.
pub fn Storage.save(edit self, plan: Plan) {
  if @has_saved(plan) { return }

  io.update(@path, contents => {
    if contents is some(bytes) {
      found = plan_file.decode(bytes) catch _ { fail io.error(@path, :changed) }
      if found != @plan and found != @unconfirmed and found != plan {
        fail io.error(@path, :changed)
      }

      @plan = found
    }

    @unconfirmed = plan
    plan_file.encode(plan).into_bytes()
  })

  @plan = plan
  @unconfirmed = none
}

// Writes a plan that couldn't be saved to a new file beside this one, and returns its path.
pub fn Storage.keep_unsaved(self, plan: Plan) -> Path {
  // It never overwrites a file.
  claim never uses files except [io.save_new]

  contents = plan_file.encode(plan)
  var number = 0
  loop {
    number += 1
    path: Path = "{@path}.unsaved-{number}"
    io.save_new(path, contents) catch io.Error { reason: :exists, .. } { continue }
    return path
  }
}
