// A worker holds a goal by an flock on a file in locks/. The kernel releases that however the
// worker ends, so there are no leases to expire and nothing to clean up. The files are never
// removed, since two workers could then lock different files of the same name.
//
// A file also holds the trail of its last attempt, unless that's known to have left nothing
// running. While the trail is live, the goal is held even without the flock.
import io
import json
import ./trail { Trail }

pub type Lock { pub readonly goal: Size, pub readonly file: io.File }

fn folder_in(folder: Path) -> Path { "{folder}/locks" }

// Locks the first of these goals that nobody holds, until the result is dropped.
pub fn lock_first(folder: Path, goals: [Size]) -> Lock? {
  io.make_folders(folder_in(folder), durable: false)
  for goal in goals {
    file = io.open_to_write("{folder_in(folder)}/{goal}", durable: false)
    file.lock(0s) catch io.Error { reason: :busy, .. } { continue }
    if not has_live_trail(file) { return Lock { goal, file } }
  }

  none
}

// Returns those of these goals that a worker holds, or what's left of an attempt.
pub fn held(folder: Path, goals: [Size]) -> List<Size> {
  goals.filter(goal => {
    file = io.open("{folder_in(folder)}/{goal}") catch io.Error { reason: :missing, .. } {
      return false
    }

    file.lock(0s, shared: true) catch io.Error { reason: :busy, .. } { return true }
    has_live_trail(file)
  })
}

// This isn't synced, since a power cut leaves no process to follow.
pub fn Lock.keep_trail(self, trail: Trail) { @file.write_at(0, json.encode(trail)) }

pub fn Lock.forget_trail(self) { @file.resize(0) }

// A trail can only be unreadable if its solver was never started, or the power has failed since.
fn has_live_trail(file: io.File) -> Bool {
  contents = file.read_all()
  trail = json.decode_saved<Trail>(contents) catch _ { return false }
  trail.is_live()
}
