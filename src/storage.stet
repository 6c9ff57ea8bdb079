// The file that a plan is kept in.
import io
import ./app { Plan }
import ./plan_file

// `plan` is what this run last read from the file, or wrote to it.
pub type Storage { path: Path, pub readonly plan: Plan }

// A missing file stands for `new_plan`, and isn't created until that changes.
pub fn Storage.open(path: Path, new_plan: Plan) -> Storage {
  bytes = io.read(path) catch io.Error { reason: :missing, .. } {
    return Storage { path, plan: new_plan }
  }

  Storage { path, plan: plan_file.decode(bytes) }
}

// Saves the plan if it's new. This fails rather than overwrite what something else has written.
pub fn Storage.save(edit self, plan: Plan) {
  if plan == @plan { return }

  io.update(@path, contents => {
    if contents is some(bytes) {
      found = plan_file.decode(bytes) catch _ { fail io.error(@path, :changed) }
      if found != @plan and found != plan { fail io.error(@path, :changed) }
    }

    plan_file.encode(plan).into_bytes()
  })

  @plan = plan
}
