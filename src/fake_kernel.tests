// The parts of /proc that change while `measure` runs an importer of FakeExec's.
import ./fake_proc { FakeProcess, LiveFiles }

// `kills` has each moment when it kills some process for lack of memory, if it counts them. The
// importer's process shows from `first_seen` on, so that a kill can come before the ceiling.
pub data FakeKernel {
  kills: List<Moment>?,
  first_seen: Moment,
  server: FakeServer = FakeServer {},
  listings: Int = 0,
}

// It's the process 50, and holds so many MiB. If it ends, a new process takes its number.
pub data FakeServer { held: Int = 300, ends: Moment? = none, hides: Bool = false }

fn FakeServer.process(self, now: Moment) -> FakeProcess {
  has_ended = @ends is some(moment) and moment <= now
  FakeProcess {
    pid: 50,
    program: "db",
    private: @held << 10,
    start_time: if has_ended { 900 } else { 777 },
  }
}

// unix.FakeProcess gives mapfit this pid.
const mapfit = 4242
const keeper = 10

// The importer has one process, of 100 MiB.
pub fn FakeKernel.boot(self) {
  @server.process(Clock.now()).appear()
  FakeProcess { pid: mapfit, program: "mapfit" }.appear()
  FakeProcess { pid: keeper, program: "keeper", children: [11] }.appear()
  FakeProcess { pid: 11, program: "import", private: 100 << 10 }.appear()
}

pub FakeKernel is LiveFiles {
  fn file(edit self, path: Str, now: Moment) -> Text? {
    if path == "/proc/vmstat" {
      return "pgfault 9\noom_kill {(try @kills).count(moment => moment <= now)}\n"
    }

    if path == "/proc/50/stat" or path == "/proc/50/task/50/stat" {
      return @server.process(now).stat()
    }

    if path == "/proc/50/task/50/smaps_rollup" and @server.hides { return "" }
    if path == "/proc/{keeper}/task/{keeper}/children" and now < @first_seen { return "" }
    if path != "/proc/{mapfit}/task/{mapfit}/children" { return none }

    // It's listed just before each trial starts, and just after.
    @listings += 1
    if @listings % 2 == 0 { "{keeper}" } else { "" }
  }
}
