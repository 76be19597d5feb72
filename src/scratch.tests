import clock { FakeRandom }
import system { Disks, FakeDisk, FakeEnv }
import unix { FakeProcess }

fn disk() -> FakeDisk {
  var fake = FakeDisk.new()
  fake.files["/tmp/other"] = []
  fake
}

with Env = FakeEnv { vars: Map(), arguments: [] },
  Fs, Disk, Disks, FileInfo, FileControl = disk(),
  Process = FakeProcess.new(),
  Random = FakeRandom.new()

fn mode_of(path: Path) -> Int? { file_details.metadata(path, follow: false)?.mode }

test "a disk that a run left mounted in its folder keeps its permissions" {
  mounted = with_folder(folder => {
    path: Path = "{folder}/mounted"
    io.make_folders("{path}/shared")
    Fs.mount(path.display())
    path
  })

  expect mode_of("{mounted}/shared") == 0o755
}
