// A worker holds a goal by an flock on a file in locks/. The kernel releases that however the
// worker ends, so there are no leases to expire and nothing to clean up. The files are never
// removed, since two workers could then lock different files of the same name.
import io

pub type Lock { pub readonly goal: Size, pub readonly file: io.File }

fn folder_in(folder: Path) -> Path { "{folder}/locks" }

// Locks the first of these goals that nobody holds, until the result is dropped.
pub fn lock_first(folder: Path, goals: [Size]) -> Lock? {
  io.make_folders(folder_in(folder), durable: false)
  for goal in goals {
    file = io.open_to_write("{folder_in(folder)}/{goal}", durable: false)
    file.lock(0s) catch io.Error { reason: :busy, .. } { continue }
    return Lock { goal, file }
  }

  none
}

// Returns those of these goals that a worker holds.
pub fn held(folder: Path, goals: [Size]) -> List<Size> {
  goals.filter(goal => {
    file = io.open("{folder_in(folder)}/{goal}") catch io.Error { reason: :missing, .. } {
      return false
    }

    file.lock(0s, shared: true) catch io.Error { reason: :busy, .. } { return true }
    false
  })
}
