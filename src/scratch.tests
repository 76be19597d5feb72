import clock { FakeRandom }
import system { Disks, FakeEnv }
import unix { FakeProcess }
import ./helpers { disk }

with Env = FakeEnv { vars: Map(), arguments: [] },
  Fs, Disk, Disks, FileInfo, FileControl = disk(),
  Process = FakeProcess.new(),
  Random = FakeRandom.new()

fn mode_of(path: Path) -> Int? { file_details.metadata(path, follow: false)?.mode }

test "a name that's taken is passed over, and what has it is left alone" {
  seed = Random.seed
  taken = with_folder(folder => copy folder)
  io.make_folders("{taken}/theirs")
  Random.seed = seed
  with_folder(folder => {
    expect folder.display() != taken.display()
    expect io.list_names(folder).is_empty() and mode_of(folder) == 0o700
  })

  expect io.list_names(taken) == ["theirs"]
}

test "a disk that a run left mounted in its folder keeps its permissions" {
  mounted = with_folder(folder => {
    path: Path = "{folder}/mounted"
    io.make_folders("{path}/shared")
    Fs.mount(path.display())
    path
  })

  expect mode_of("{mounted}/shared") == 0o755
}

type Route = mount | link | swapped_for_link | swapped_for_hard_link

// Gives the run's folder a way to something that isn't the run's, and returns that thing's path.
fn reach_outside(folder: Path, route: Route) -> Path {
  io.make_folders("/tmp/outside/below")
  match route {
    :mount => {
      io.make_folders("{folder}/mounted/below")
      Fs.mount("{folder.display()}/mounted")
      return if each(true, false) { "{folder}/mounted" } else { "{folder}/mounted/below" }
    }
    :link => file_details.make_symlink("/tmp/outside", "{folder}/link")
    :swapped_for_link => {
      io.remove(folder)
      file_details.make_symlink("/tmp/outside", folder)
    }
    :swapped_for_hard_link => {
      file_details.chmod("/tmp", 0o755)  // Stet refuses to change a hard link in a shared folder.
      io.remove(folder)
      file_details.make_hard_link("/tmp/other", folder)
      return "/tmp/other"
    }
  }

  if each(true, false) { "/tmp/outside" } else { "/tmp/outside/below" }
}

test "whatever a run's folder leads to is left as it was, and what the run locked is removed" {
  (route, mode) = (each(Route.all), each(0o755, 0o555, 0))

  // These come before and after the way out, in whichever order the folder is read.
  locked_names: List<Text> = if route is :mount | :link {
    each([], ["a"], ["z"], ["a", "z"])
  } else {
    []
  }

  (run_folder, outside) = with_folder(has_one_job: each(true, false), folder => {
    reached = reach_outside(folder, route)
    file_details.chmod(reached, mode)
    for name in locked_names {
      io.make_folders("{folder}/{name}/inner")
      file_details.chmod("{folder}/{name}", 0)
    }

    (copy folder, reached)
  })

  expect mode_of(outside) == mode
  expect locked_names.all(name => not io.exists("{run_folder}/{name}"))
}

// A test that uses sudo or a container may leave a folder that isn't the user's.
test "one folder that can't be unlocked doesn't keep the others from being removed" {
  names: List<Text> = ["a", "b", "c"]
  foreign = each(names)
  run_folder = with_folder(folder => {
    for name in names {
      io.make_folders("{folder}/{name}/locked/inner")
      file_details.chmod("{folder}/{name}/locked", 0)
    }

    Fs.denied = ["{folder.display()}/{foreign}/locked"]
    copy folder
  })

  expect io.list_names(run_folder) == [foreign]
}
