// Writes the files that Linux would have in /proc, on a test's fake disk.
import io
import system

// The amounts are in KiB. `inherited` is private memory that it has in common with one other
// process since a fork, and `shared` is what it has touched of shared memory. `stack` is where its
// stack begins, which a fork keeps and an exec changes.
pub data FakeProcess {
  pid: Int,
  program: Text,
  parent: Int = 1,
  start_time: Int = 777,
  stack: Int? = none,
  children: List<Int> = [],
  private: Int = 0,
  inherited: Int = 0,
  shared: Int = 0,
  files: Int = 0,
  swapped: Int = 0,
  is_fork: Bool = false,
  state: Text = "S",
  cpu_ticks: Int = 0,
  faults: Int = 0,
  child_faults: Int = 0,
  thread: Int? = none,
}

pub fn FakeProcess.folder(self) -> Path { "/proc/{@pid}/task/{@thread else @pid}" }

pub fn FakeProcess.stat(self, address_space: Int = 4096) -> Text {
  flags = if @is_fork { 0x400040 } else { 0x400000 }
  times = "{@cpu_ticks} 0 0 0"
  memory = "{address_space} 0 0 0 0 {@stack else @pid}"
  "{@pid} ({@program}) {@state} {@parent} 1 1 0 -1 {flags} {@faults} {@child_faults} 0 0 {times} 20 0 1 0 {@start_time} {memory}\n"
}

pub fn FakeProcess.appear(self) {
  folder = @folder()
  io.make_folders(folder)
  io.save("{folder}/stat", @stat())
  if @thread is none {
    io.save("/proc/{@pid}/stat", @stat())
    io.save("/proc/{@pid}/status", @status())
  }

  io.save("{folder}/children", @children.map(pid => "{pid} ").join(""))
  io.save("{folder}/cmdline", "{@program}\0")
  io.save("{folder}/status", @status())
  io.save("{folder}/smaps_rollup", @rollup(@inherited / 2, @shared))
}

fn FakeProcess.resident(self) -> Int { @private + @inherited + @shared + @files }

pub fn FakeProcess.status(self) -> Text {
  """
    Name:\t{@program}
    Tgid:\t{@pid}
    VmHWM:\t {@resident()} kB
    VmRSS:\t {@resident()} kB
    RssAnon:\t {@private + @inherited} kB
    RssFile:\t {@files} kB
    RssShmem:\t {@shared} kB
    VmExe:\t 1 kB
    VmLib:\t 2 kB
    VmSwap:\t {@swapped} kB
    HugetlbPages:\t 0 kB
    """
}

pub fn FakeProcess.rollup(self, part_of_inherited: Int, part_of_shared: Int) -> Text {
  """
    563de6e22000-7fff4a428000 ---p 00000000 00:00 0    [rollup]
    Rss:        {@resident()} kB
    Pss_Anon:   {@private + part_of_inherited} kB
    Pss_File:   {@files} kB
    Pss_Shmem:  {part_of_shared} kB
    Shared_Clean: {@files} kB
    Shared_Dirty: {@inherited + @shared} kB
    Anonymous:  {@private + @inherited} kB
    Private_Hugetlb: 0 kB
    Swap:       {@swapped} kB
    SwapPss:    {@swapped} kB
    """
}

// A mapping of `size` bytes. Those with the same number and path are of one region.
pub data FakeRegion {
  number: Int,
  size: Int,
  path: Text = "/dev/zero",
  modes: Text = "rw-s",
  device: Text = "00:01",
  start: Int = 0,
}

pub fn maps_of(all: [FakeRegion]) -> Text {
  all
    .map(each => {
      addresses = "{each.start.hex(1)}-{(each.start + each.size).hex(1)}"
      "{addresses} {each.modes} 00000000 {each.device} {each.number}     {each.path}\n"
    })
    .join("")
}

pub fn FakeProcess.set_maps(self, all: [FakeRegion]) { io.save("{@folder()}/maps", maps_of(all)) }

pub fn set_machine_shared(bytes: Int) {
  io.make_folders("/proc")
  io.save("/proc/meminfo", "MemTotal: 9 kB\nShmem:   {bytes >> 10} kB\nShmemHugePages: 0 kB\n")
}

// Files whose text is made up each time that they're read.
pub trait LiveFiles {
  file(edit self, path: Str, now: Moment) -> Text? uses nothing
}

// Lays them over the fake disk.
pub data Overlay<T> { live: T }

pub Overlay<T: LiveFiles> is Fs {
  forward begin, write, list, list_with_stat, stat_path, prefetch
  forward mkdir, mkdir_above, rename, remove

  fn read(edit self, at: system.At, max_bytes: Int) -> Fs.read {
    :path(path) = at else return Fs.read(at, max_bytes)
    text = @live.file("{path}", Clock.now()) else return Fs.read(at, max_bytes)
    :ok(text.into_bytes())
  }
}
