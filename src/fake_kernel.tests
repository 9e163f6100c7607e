// The parts of /proc that change while `measure` runs an importer of FakeExec's.
import system
import ./fake_proc { FakeProcess }

// `kills` has each moment when it kills some process for lack of memory, if it counts them. The
// importer's process shows from `first_seen` on, so that a kill can come before the ceiling.
pub data FakeKernel { kills: List<Moment>?, first_seen: Moment, listings: Int = 0 }

// unix.FakeProcess gives mapfit this pid.
const mapfit = 4242
const keeper = 10

// The importer has one process, of 100 MiB.
pub fn boot() {
  FakeProcess { pid: mapfit, program: "mapfit" }.appear()
  FakeProcess { pid: keeper, program: "keeper", children: [11] }.appear()
  FakeProcess { pid: 11, program: "import", private: 100 << 10 }.appear()
}

pub FakeKernel is Fs {
  forward begin, write, list, list_with_stat, stat_path, prefetch
  forward mkdir, mkdir_above, rename, remove

  fn read(edit self, at: system.At, max_bytes: Int) -> Fs.read {
    :path(path) = at else return Fs.read(at, max_bytes)
    text = @file("{path}") else return Fs.read(at, max_bytes)
    :ok(text.into_bytes())
  }
}

fn FakeKernel.file(edit self, path: Str) -> Text? {
  if path == "/proc/vmstat" {
    return "pgfault 9\noom_kill {(try @kills).count(moment => moment <= Clock.now())}\n"
  }

  if path == "/proc/{keeper}/task/{keeper}/children" and Clock.now() < @first_seen { return "" }
  if path != "/proc/{mapfit}/task/{mapfit}/children" { return none }

  // It's listed just before each trial starts, and just after.
  @listings += 1
  if @listings % 2 == 0 { "{keeper}" } else { "" }
}
