// A worker holds a goal by an flock on a file in locks/. The kernel releases that however the
// worker ends, so there are no leases to expire. The files are never removed, since two workers
// could then lock different files of the same name.
//
// An attempt's processes may outlive the flock, so the file also keeps their trail, and the goal is
// held for as long as that's live. This module has a trail's whole life:
// - `begin_trail` saves a new token before the solver starts.
// - `add_solver_to_trail` saves it again with the solver's process group.
// - `end_trail` clears it away, if the attempt has left nothing running.
// - Otherwise it stays until the next attempt's replaces it, and whoever wants the goal follows it
//   first, by `has_live_trail`.
import io
import json
import ./trail { Trail }

pub type Lock { pub readonly goal: Size, pub readonly file: io.File }

fn folder_in(folder: Path) -> Path { "{folder}/locks" }

// Locks the first of these goals that nobody holds, until the result is dropped.
pub fn lock_first(folder: Path, goals: [Size]) -> Lock? {
  io.make_folders(folder_in(folder), durable: false)
  for goal in goals {
    file = io.open_to_write("{folder_in(folder)}/{goal}", durable: false)
    file.lock(0s) catch io.Error { reason: :busy, .. } { continue }
    if not has_live_trail(file) { return Lock { goal, file } }
  }

  none
}

// Returns those of these goals that a worker holds, or what's left of an attempt.
pub fn held(folder: Path, goals: [Size]) -> List<Size> {
  goals.filter(goal => {
    file = io.open("{folder_in(folder)}/{goal}") catch io.Error { reason: :missing, .. } {
      return false
    }

    file.lock(0s, shared: true) catch io.Error { reason: :busy, .. } { return true }
    has_live_trail(file)
  })
}

pub fn Lock.begin_trail(self) -> Trail {
  claim if succeeds { Lock.keep_trail(trail: result) returned _ }

  trail = Trail.new()
  @forget_trail()
  @keep_trail(trail)
  trail
}

pub fn Lock.add_solver_to_trail(self, edit trail: Trail, pid: Int) {
  trail.set_solver(pid)
  @keep_trail(trail)
}

// What's known of a solver's helpers once its parent has ended.
pub type Helpers =
  | gone      // They all ended by themselves.
  | in_doubt  // The parent may have had to kill some, and may not have managed to.
  | orphaned  // The parent may have been killed before it could end them.

pub fn Lock.end_trail(self, trail: Trail, helpers: Helpers) {
  if helpers is :orphaned { trail.kill_survivors() }
  if helpers is :gone or not trail.is_live() { @forget_trail() }
}

// This isn't synced, since a power cut leaves no process to follow.
fn Lock.keep_trail(self, trail: Trail) { @file.write_at(0, json.encode(trail)) }

fn Lock.forget_trail(self) { @file.resize(0) }

// A trail can only be unreadable if its solver was never started, or the power has failed since.
fn has_live_trail(file: io.File) -> Bool {
  contents = file.read_all()
  trail = json.decode_saved<Trail>(contents) catch _ { return false }
  trail.is_live()
}
