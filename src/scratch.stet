// The fresh folder of one run.
import cores
import file_details
import io
import system
import tasks

// After a cancel, the removal gets this long. That leaves time to report before main gives up.
const time_after_cancel = 20s

// How often and how many times a removal is tried while too many files are open.
const descriptor_poll = 100ms
const descriptor_tries = 200

const owner_rights = 0o700

// A socket's path is limited, so a name has a fixed length, that of one from `mktemp -d`. It's
// "tmp" and 11 digits, since digits never split a group of failures or spell a complaint.
const lowest_number = 10_000_000_000

// Calls `f` with an empty private folder, and then removes it, even after a cancel.
pub fn with_folder<T: Owned, E>(
  has_one_job: Bool = true,
  f: fn(Path) -> T fails E | io.Error,
) -> T {
  folder = make_folder()
  result = f(folder) catch e {
    remove(folder, has_one_job)
    fail e
  }

  remove(folder, has_one_job)
  result
}

// Returns an absolute path for the folder. Links are resolved, unless that would make it longer.
pub fn short_path(folder: Path) -> Text {
  real = io.real_path(folder)
  if not folder.display().starts_with("/") { return real }

  given = "/" + folder.display().split('/').filter(name => name != "").join("/")
  is_shorter = system.raw_name_bytes(given).size < system.raw_name_bytes(real).size
  if is_shorter { given } else { real }
}

fn make_folder() -> Path {
  parent = io.temp_folder()
  loop {
    folder: Path = "{parent}/tmp{lowest_number + Random.below(9 * lowest_number)}"
    file_details.make_folder(folder, owner_rights, durable: false) catch e {
      if e.reason is :exists { continue }
      fail io.error(parent, e.reason)
    }

    return folder
  }
}

fn remove(path: Path, has_one_job: Bool) {
  is_gone = try_to_remove(path, has_one_job)
    or (tasks.is_canceled()
      and tasks.uncanceled(time_after_cancel, () => try_to_remove(path, has_one_job)))

  if not is_gone { Log.line("couldn't remove the scratch folder {path}") }
}

// Returns whether it's gone.
fn try_to_remove(path: Path, has_one_job: Bool) -> Bool {
  // With more jobs, a removal that blocked would leave other runs' output unread while their time
  // ran out. But letting other tasks go on makes a quick run about an eighth slower.
  if has_one_job {
    remove_even_if_locked(path) catch _ { return false }
    return true
  }

  // Other runs may have every descriptor for now. Once one can't start, no more take any.
  for _ in 0..descriptor_tries {
    cores.without_blocking(() => remove_even_if_locked(path)) catch e {
      if e is io.Error { reason: :too_many, .. } and tasks.sleep(descriptor_poll) is :woke {
        continue
      }

      return false
    }

    return true
  }

  false
}

fn remove_even_if_locked(path: Path) {
  // The run may have removed its folder, or put something else in its place.
  details = file_details.metadata(path, follow: false) else return
  if details.kind != :folder { fail io.error(path, :not_folder) }

  io.remove_tree(path, durable: false) catch _ {
    unlock(path, details.device)
    io.remove_tree(path, durable: false)
  }
}

// A test of permissions may leave folders that can't be listed or emptied. No link is followed, and
// a disk that's mounted there is left alone.
fn unlock(path: Path, device: Int) {
  file_details.chmod(path, owner_rights)
  top = io.Folder.open_to_edit(path)
  var waiting: List<Text> = [""]
  while waiting.pop() is some(parent) {
    // One that belongs to another user stays, and the removal says so.
    entries = unlock_and_list(top, parent) catch _ { continue }
    for entry in entries {
      if entry.stat.kind != :folder or entry.stat.device != device { continue }
      waiting.push(if parent == "" { entry.name } else { "{parent}/{entry.name}" })
    }
  }
}

fn unlock_and_list(top: io.Folder, path: Str) -> List<io.Entry> {
  if file_details.metadata_in(top, path) is some(details)
      and details.mode & owner_rights != owner_rights {
    file_details.set_metadata(top, path, mode: details.mode | owner_rights)
  }

  top.list(path)
}
