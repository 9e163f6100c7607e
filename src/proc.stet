// Reads and parses the files in Linux's /proc. A process may end at any moment, and then its files
// read as none.
import error
import io
import system
import unix
import ./amounts { Amount, kib }
import ./regions { Region }
import ./samples { ProcessId, Totals }

// A file in /proc isn't in the form that Linux documents.
pub data Garbled { pid: Int }

pub Garbled is Shown {
  fn text(self) -> LogLine { "can't understand /proc for process {@pid}" }
}

// What we need from /proc/PID/stat.
// - `stack`: where its stack begins, or 0 if it hides that. A fork keeps it, and an exec moves it.
// - `is_fork`: it hasn't called exec since it was forked.
// - `has_memory`: false once it has begun to exit.
// - `is_busy`: it's running, waiting for a processor or waiting for the disk.
// - `cpu_ticks`: its processor time, in hundredths of a second.
// - `faults`: its minor faults. A thread's file has only that thread's.
// - `child_faults`: those of the children that it has waited for, and of theirs.
// - `is_reaped`: it has just been waited for, so its faults are now in its parent's file.
pub data Stat {
  name: Text,
  parent: Int,
  start_time: Int,
  stack: Int,
  is_fork: Bool,
  has_memory: Bool,
  is_busy: Bool,
  cpu_ticks: Int,
  faults: Int,
  child_faults: Int,
  is_reaped: Bool,
}

// After vfork, and until its exec, a child reports all of its parent's memory as its own. On a
// loaded machine that can last for many samples. But unlike a forked worker, such a child neither
// sleeps nor does any real work.
pub fn Stat.may_be_vfork(self) -> Bool { @is_fork and @is_busy and @cpu_ticks < 2 }

// `folder` is that of one of its threads, since the first can exit while the others run on.
pub data Found { pid: Int, folder: Path, stat: Stat, is_server: Bool = false }

pub fn Found.id(self) -> ProcessId { ProcessId { pid: @pid, start_time: @stat.start_time } }

// What a process has in RAM, counting shared pages in full. `private` includes those that it still
// shares since a fork, and `swapped` is the rest of its private memory. `faulted` has a page for
// each of its minor faults, and is only read if it has shared memory.
pub data Resident { private: Amount, swapped: Amount, shared: Amount, faulted: Int = 0 }

pub fn Resident.all_private(self) -> Amount { amounts.total([@private, @swapped]) }

// One look at a process's memory. A share is the kernel's split of each page among all who have it.
// - `private_share`, `shared_share`: its shares of private and of shared memory.
// - `hides_shares`: the kernel won't tell us those, so they count each page in full.
// - `touched`: all that it had of shared memory as its share was read, or 0 if it hides that.
// - `mapped`: its regions just before that share was read, if it had shared memory.
// - `private`: what its private pages have in common with others', unless it hides that.
// - `files`, `code`, `high_water` and `faulted` are as in a Reading.
pub data Look {
  resident: Resident,
  private_share: Amount,
  shared_share: Amount,
  hides_shares: Bool,
  touched: Amount,
  mapped: List<Region>,
  private: Private?,
  files: Amount,
  code: Amount,
  high_water: Amount,
  faulted: Int,
}

// A process's private pages, in RAM or in swap.
// - `whole`: all of them, counted in full.
// - `in_common`: the most of `whole` that its parent or a fork may have too.
// - `common_share`: the most that its share of those in RAM may be.
pub data Private { whole: Amount, in_common: Amount, common_share: Amount }

pub type PageSize = Int where 4 * kib <= it <= 256 * kib

// A kernel with no huge pages has no such count.
pub fn machine_totals(page: PageSize) -> Totals {
  // A huge page stands in for a whole page of 8-byte entries in a page table.
  huge_page = page / 8 * page
  Totals {
    huge_faulted: bytes_in(count_in("/proc/vmstat", "thp_fault_alloc ") else 0, huge_page),
    started: count_in("/proc/stat", "processes ") else 0,
  }
}

pub fn bytes_in(faults: Int, page: Int) -> Int {
  faults.checked_mul(page) else fail error.other("/proc has an impossible count of page faults")
}

pub fn machine_shared() -> Amount {
  sum_of(read_if_running("/proc/meminfo") else "", ["Shmem"]) else 0
}

// How many processes the kernel has killed for lack of memory, the machine's or a container's.
pub fn machine_memory_kills() -> Int? { count_in("/proc/vmstat", "oom_kill ") }

fn count_in(path: Path, label: Str) -> Int? {
  file = try read_if_running(path)
  (line, _) = (try file.cut_text("\n{label}").1).cut('\n')
  line.to_int()
}

pub fn children_of(pid: Int) -> List<Int> {
  var children = List<Int>()
  for thread in threads_of(pid) {
    listing = read_if_running("{thread}/children") else continue
    for word in listing.words() { children.push(word.to_int() else fail Garbled { pid }) }
  }

  children
}

fn threads_of(pid: Int) -> List<Path> {
  names = io.list_names("/proc/{pid}/task") catch e {
    if not is_gone(e) { fail e }
    return []
  }

  // The first thread usually lives the longest, so it's the one to read.
  names.sorted_by(name => name != "{pid}").map(name => thread_folder(pid, name))
}

fn thread_folder(pid: Int, thread: Str) -> Path { "/proc/{pid}/task/{thread}" }

pub fn is_running(pid: Int) -> Bool { find(pid) is not none }

// This goes by its first thread, whose file stays even if that thread exits.
pub fn identify(pid: Int) -> ProcessId? {
  ProcessId { pid, start_time: (try stat_of(pid)).start_time }
}

// A later thread's number has a folder in /proc too, which shows the whole of its process.
pub fn is_thread(pid: Int) -> Bool {
  count_in("/proc/{pid}/status", "Tgid:\t") is some(process) and process != pid
}

// Returns none if every thread has begun to exit.
pub fn find(pid: Int) -> Found? {
  for folder in threads_of(pid) {
    if read_stat(pid, folder) is some(stat) and stat.has_memory {
      return Found { pid, folder, stat }
    }
  }

  none
}

// It hasn't ended or called exec since it was found.
pub fn is_unchanged(process: Found) -> Bool {
  now = read_stat(process.pid, process.folder) else return false
  now.has_memory
    and now.start_time == process.stat.start_time
    and now.is_fork == process.stat.is_fork
    and now.stack == process.stat.stack
}

// This has the faults of all its threads, and is there until it has been waited for.
pub fn stat_of(pid: Int) -> Stat? { read_stat(pid, "/proc/{pid}") }

fn read_stat(pid: Int, folder: Path) -> Stat? {
  parse_stat(try read_if_running("{folder}/stat")) else fail Garbled { pid }
}

// The flag PF_FORKNOEXEC.
const forked_without_exec = 0x40

// The name is in parentheses, and may hold any characters. proc(5) numbers the fields after it
// from 3.
fn parse_stat(line: Str) -> Stat? {
  (name, rest) = (try line.cut('(').1).cut_last(')')
  fields = (try rest).words().list()
  flags = try (try fields.get(9 - 3)).to_int()
  start_time = try (try fields.get(22 - 3)).to_int()
  address_space = try fields.get(23 - 3)
  user_ticks = try (try fields.get(14 - 3)).to_int()
  system_ticks = try (try fields.get(15 - 3)).to_int()
  Stat {
    name,
    parent: try (try fields.get(4 - 3)).to_int(),
    start_time,
    stack: try (try fields.get(28 - 3)).to_int(),
    is_fork: (flags & forked_without_exec) != 0,
    has_memory: address_space != "0",
    is_busy: fields[0] == "R" or fields[0] == "D",
    cpu_ticks: try user_ticks.checked_add(system_ticks),
    faults: try (try fields.get(10 - 3)).to_int(),
    child_faults: try (try fields.get(11 - 3)).to_int(),
    is_reaped: fields[0] == "X",
  }
}

pub fn read_resident(process: Found, page: PageSize) -> Resident? {
  resident = try resident_in(try read_if_running("{process.folder}/status"))
  if resident.shared == 0 { return resident }
  Resident { ..resident, faulted: try read_faulted(process, page) }
}

fn read_faulted(process: Found, page: PageSize) -> Int? {
  bytes_in((try stat_of(process.pid)).faults, page)
}

pub fn read_regions(process: Found) -> List<Region> {
  (read_if_allowed("{process.folder}/maps") else "").lines().filter_map(regions.parse)
}

fn resident_in(status: Str) -> Resident? {
  Resident {
    private: try sum_of(status, ["RssAnon"]),
    swapped: try sum_of(status, ["VmSwap"]),
    shared: try sum_of(status, ["RssShmem"]),
  }
}

pub fn read_memory(found: Found, before: Resident, page: PageSize) -> Look? {
  faulted = try read_faulted(found, page)
  mapped = if before.shared > 0 { read_regions(found) } else { [] }
  rollup = try read_if_allowed("{found.folder}/smaps_rollup")
  status = try read_if_running("{found.folder}/status")

  // Where there are no shares, whole pages are counted, which can only be too much. A process that
  // has begun to exit has none of these fields.
  private_share = sum_of(rollup, ["Pss_Anon", "SwapPss", "Private_Hugetlb"])
    else sum_of(status, ["RssAnon", "VmSwap", "HugetlbPages"])
    else try sum_of(status, ["RssAnon", "VmSwap"])  // The kernel has no huge pages.
  files = try sum_of(status, ["RssFile"])
  resident = try resident_in(status)
  shared_share = sum_of(rollup, ["Pss_Shmem"])
  Look {
    resident,
    private_share,
    shared_share: shared_share else resident.shared,
    hides_shares: shared_share is none,
    touched: touched_in(rollup, files) else 0,
    mapped,
    private: private_in(rollup),
    files,
    code: min(files, try sum_of(status, ["VmExe", "VmLib"])),
    high_water: try sum_of(status, ["VmHWM"]),
    faulted,
  }
}

// Unlike its status, this leaves out a region that's still being unmapped.
fn touched_in(rollup: Str, files: Amount) -> Amount? {
  Amount.of((try sum_of(rollup, ["Rss"])) - (try sum_of(rollup, ["Anonymous"])) - files)
}

fn private_in(rollup: Str) -> Private? {
  in_ram = try sum_of(rollup, ["Anonymous"])
  share = try sum_of(rollup, ["Pss_Anon"])
  swapped = try sum_of(rollup, ["Swap"])

  // Its share of a page that others have too is no more than theirs.
  common_share = try Amount.of(min(share, in_ram - share))
  of_any_kind = try sum_of(rollup, ["Shared_Clean", "Shared_Dirty"])
  Private {
    whole: amounts.total([in_ram, swapped]),
    in_common: amounts.total([min(in_ram - share + common_share, of_any_kind), swapped]),
    common_share,
  }
}

// Each of its words ends with a NUL, unless it has written a title over them.
pub fn read_command_line(process: Found) -> Text? { read_if_running("{process.folder}/cmdline") }

// The variable PWD, as it was when the process began. It may hide that.
pub fn read_pwd(process: Found) -> Text? {
  variables = read_if_allowed("{process.folder}/environ") else ""
  copy try variables.split('\0').filter_map(variable => variable.strip_prefix("PWD=")).first()
}

// Adds up lines such as "VmRSS:   12 kB". Returns none unless they're all there.
fn sum_of(file: Str, names: [Str]) -> Amount? {
  var parts = List<Amount>()
  for line in file.lines() {
    (name, some(value)) = line.cut(':') else continue
    if not names.has(name) { continue }
    count = try value.trim().trim_suffix(" kB").parse_digits(10)
    parts.push(try Amount.of(try count.checked_mul(kib)))
  }

  if parts.size == names.size { amounts.total(parts) } else { none }
}

fn read_if_running(path: Path) -> Text? {
  contents = io.read(path) catch e {
    if not is_gone(e) { fail e }
    return none
  }

  contents.utf8_lossy()
}

// Only root may read some files of a process that's set-uid or can't be dumped. They count as
// empty.
fn read_if_allowed(path: Path) -> Text? {
  read_if_running(path) catch io.Error { reason: :denied, .. } { "" }
}

// The error ESRCH, which a process's files give while it exits.
const no_such_process = 3

fn is_gone(e: io.Error) -> Bool {
  e.reason is :missing or FileInfo.take_cause(e.reason)?.number == no_such_process
}
