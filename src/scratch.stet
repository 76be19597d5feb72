// The fresh folder of one run.
import cores
import file_details
import io
import tasks

// After a cancel, the removal gets this long. That leaves time to report before main gives up.
const time_after_cancel = 20s

// How often and how many times a removal is tried while too many files are open.
const descriptor_poll = 100ms
const descriptor_tries = 200

const owner_rights = 0o700

// Calls `f` with an empty private folder, and then removes it, even after a cancel. Unless
// `may_block`, other tasks go on during the removal, which makes a quick run about an eighth
// slower.
pub fn with_folder<T: Owned, E>(may_block: Bool = true, f: fn(Path) -> T fails E | io.Error) -> T {
  io.with_temp_folder(folder => {
    result = f(folder) catch e {
      remove(folder, may_block)
      fail e
    }

    remove(folder, may_block)
    result
  })
}

// `with_temp_folder` would give up 5 s after a cancel, which isn't enough for a large folder.
fn remove(path: Path, may_block: Bool) {
  try_to_remove(path, may_block)
  if tasks.is_canceled() {
    tasks.uncanceled(time_after_cancel, () => try_to_remove(path, may_block))
  }
}

// If this fails, so does `with_temp_folder`'s own removal, which says what was left.
fn try_to_remove(path: Path, may_block: Bool) {
  if may_block {
    remove_even_if_locked(path) catch _ {}
    return
  }

  // Other runs may have every descriptor for now. Once one can't start, no more take any.
  for _ in 0..descriptor_tries {
    cores.without_blocking(() => remove_even_if_locked(path)) catch e {
      if e is io.Error { reason: :too_many, .. } and tasks.sleep(descriptor_poll) is :woke {
        continue
      }
    }

    return
  }
}

fn remove_even_if_locked(path: Path) {
  // The run may have removed its folder, or put something else in its place.
  details = file_details.metadata(path, follow: false) else return
  if details.kind != :folder { return }

  io.remove_tree(path, durable: false) catch _ {
    unlock(path, details.device)
    io.remove_tree(path, durable: false)
  }
}

// A test of permissions may leave folders that can't be listed or emptied. No link is followed, and
// a disk that's mounted there is left alone.
fn unlock(path: Path, device: Int) {
  file_details.chmod(path, owner_rights)
  top = io.Folder.open_to_edit(path)
  var waiting: List<Text> = [""]
  while waiting.pop() is some(parent) {
    // One that belongs to another user stays, and the removal says so.
    entries = unlock_and_list(top, parent) catch _ { continue }
    for entry in entries {
      if entry.stat.kind != :folder or entry.stat.device != device { continue }
      waiting.push(if parent == "" { entry.name } else { "{parent}/{entry.name}" })
    }
  }
}

fn unlock_and_list(top: io.Folder, path: Str) -> List<io.Entry> {
  if file_details.metadata_in(top, path) is some(details)
      and details.mode & owner_rights != owner_rights {
    file_details.set_metadata(top, path, mode: details.mode | owner_rights)
  }

  top.list(path)
}
