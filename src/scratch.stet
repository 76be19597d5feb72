// The fresh folder of one run.
import file_details
import io

// Calls `f` with an empty private folder, and then removes it, even after a cancel.
pub fn with_folder<T: Owned, E>(f: fn(Path) -> T fails E | io.Error) -> T {
  io.with_temp_folder(folder => {
    result = f(folder) catch e {
      try_to_unlock(folder)
      fail e
    }

    try_to_unlock(folder)
    result
  })
}

// If this fails, so does the removal, which says what was left.
fn try_to_unlock(path: Path) {
  as_cleanup(() => unlock(path)) catch _ {}
}

// A test of permissions may leave folders that can't be listed or emptied. No link is followed.
fn unlock(path: Path) {
  file_details.chmod(path, 0o700)
  top = io.Folder.open_to_edit(path)
  var waiting: List<Text> = [""]
  while waiting.pop() is some(parent) {
    for entry in top.list(parent) {
      if entry.stat.kind != :folder { continue }
      child = if parent == "" { entry.name } else { "{parent}/{entry.name}" }
      file_details.set_metadata(top, child, mode: 0o700)
      waiting.push(child)
    }
  }
}
