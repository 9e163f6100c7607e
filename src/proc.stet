// Samples the importer's tree of processes, and any servers', through Linux's /proc.
import error
import io
import system
import unix
import ./amounts { Amount, kib, off_the_scale }
import ./forks { Member }
import ./holders { Holder, Stock }
import ./programs
import ./regions { Region }
import ./samples { ProcessId, Reading, Sample, Totals }
import ./scripts { Command }
import ./shares { Share, Trend }

// A file in /proc isn't in the form that Linux documents.
pub data Garbled { pid: Int }

pub Garbled is Shown {
  fn text(self) -> LogLine { "can't understand /proc for process {@pid}" }
}

// What we need from /proc/PID/stat.
// - `stack`: where its stack begins, or 0 if it hides that. A fork keeps it, and an exec moves it.
// - `is_fork`: it hasn't called exec since it was forked.
// - `has_memory`: false once it has begun to exit.
// - `is_busy`: it's running, waiting for a processor or waiting for the disk.
// - `cpu_ticks`: its processor time, in hundredths of a second.
// - `faults`: its minor faults. A thread's file has only that thread's.
// - `child_faults`: those of the children that it has waited for, and of theirs.
// - `is_reaped`: it has just been waited for, so its faults are now in its parent's file.
data Stat {
  name: Text,
  parent: Int,
  start_time: Int,
  stack: Int,
  is_fork: Bool,
  has_memory: Bool,
  is_busy: Bool,
  cpu_ticks: Int,
  faults: Int,
  child_faults: Int,
  is_reaped: Bool,
}

// After vfork, and until its exec, a child reports all of its parent's memory as its own. On a
// loaded machine that can last for many samples. But unlike a forked worker, such a child neither
// sleeps nor does any real work.
fn Stat.may_be_vfork(self) -> Bool { @is_fork and @is_busy and @cpu_ticks < 2 }

// `folder` is that of one of its threads, since the first can exit while the others run on.
data Found { pid: Int, folder: Path, stat: Stat, is_server: Bool = false }

fn Found.id(self) -> ProcessId { ProcessId { pid: @pid, start_time: @stat.start_time } }

// What a process has in RAM, counting shared pages in full. `private` includes those that it still
// shares since a fork, and `swapped` is the rest of its private memory. `faulted` has a page for
// each of its minor faults, and is only read if it has shared memory.
data Resident { private: Amount, swapped: Amount, shared: Amount, faulted: Int = 0 }

fn Resident.all_private(self) -> Amount { amounts.total([@private, @swapped]) }

// One look at a process's memory. A share is the kernel's split of each page among all who have it.
// - `private_share`, `shared_share`: its shares of private and of shared memory.
// - `hides_shares`: the kernel won't tell us those, so they count each page in full.
// - `touched`: all that it had of shared memory as its share was read, or 0 if it hides that.
// - `mapped`: its regions just before that share was read, if it had shared memory.
// - `private`: what its private pages have in common with others', unless it hides that.
// - `files`, `code`, `high_water` and `faulted` are as in a Reading.
data Look {
  resident: Resident,
  private_share: Amount,
  shared_share: Amount,
  hides_shares: Bool,
  touched: Amount,
  mapped: List<Region>,
  private: Private?,
  files: Amount,
  code: Amount,
  high_water: Amount,
  faulted: Int,
}

// A process's private pages, in RAM or in swap.
// - `whole`: all of them, counted in full.
// - `in_common`: the most of `whole` that its parent or a fork may have too.
// - `common_share`: the most that its share of those in RAM may be.
data Private { whole: Amount, in_common: Amount, common_share: Amount }

// One start of a program. Its forks have the same, until they call exec or take a title.
data Run { stack: Int, command_line: Text }

// What's known of a process from earlier samples.
// - `run`: the one that its `stage` was worked out for, if it could be.
// - `borrowed`: the least private memory that it has ever had in common with others. It made the
//   rest itself, so no older process has that.
data Known { stage: Text, run: Run? = none, borrowed: Amount = off_the_scale }

// A process that lasted through the sample, with what it had before any was read and after all
// were.
data Sampled { process: Found, stage: Text, before: Resident, look: Look, after: Resident }

// - `root`: the importer's processes are those below this one. It's none until the importer starts.
// - `watched`: the servers' processes, with parents first. It keeps each one that it has found,
//   since one that loses its parent can't be found again.
// - `began`: when the trial did. It `has_leftovers` if there were files in /dev/shm then.
// - `stock`: the machine's shared memory, as of its last sample.
// - `known`: each process that it has found, until that ends.
// - `has_warned`: it has said that a server hides its shares.
pub type Sampler {
  page: PageSize,
  root: Int? = none,
  watched: List<ProcessId>,
  began: Moment = Moment.epoch(),
  has_leftovers: Bool = false,
  stock: Stock = Stock {},
  known: Map<ProcessId, Known> = Map(),
  has_warned: Bool = false,
}

// No server may come before one that's its ancestor.
pub fn Sampler.new(page: PageSize, servers: [ProcessId]) -> Sampler {
  Sampler { page, watched: servers }
}

// Returns how things stand just before the importer starts. That takes two samples, since one can
// leave out the faults of a server's worker that ends meanwhile.
pub fn Sampler.begin_trial(edit self) -> List<Sample> {
  @root = none
  @began = Clock.now()
  @has_leftovers = regions.has_files()
  [@sample(), @sample()]
}

pub fn Sampler.follow(edit self, root: Int) { @root = root }

pub type PageSize = Int where 4 * kib <= it <= 256 * kib

// A kernel with no huge pages has no such count.
fn machine_totals(page: PageSize) -> Totals {
  // A huge page stands in for a whole page of 8-byte entries in a page table.
  huge_page = page / 8 * page
  Totals {
    huge_faulted: bytes_in(count_in("/proc/vmstat", "thp_fault_alloc ") else 0, huge_page),
    started: count_in("/proc/stat", "processes ") else 0,
  }
}

fn bytes_in(faults: Int, page: Int) -> Int {
  faults.checked_mul(page) else fail error.other("/proc has an impossible count of page faults")
}

fn machine_shared() -> Amount {
  sum_of(read_if_running("/proc/meminfo") else "", ["Shmem"]) else 0
}

// How many processes the kernel has killed for lack of memory, the machine's or a container's.
pub fn machine_memory_kills() -> Int? { count_in("/proc/vmstat", "oom_kill ") }

fn count_in(path: Path, label: Str) -> Int? {
  file = try read_if_running(path)
  (line, _) = (try file.cut_text("\n{label}").1).cut('\n')
  line.to_int()
}

// Reading takes time, so this lists the processes, reads them, and then drops any that has ended or
// called exec meanwhile. So those that it returns really did run at one moment, and a page that
// passed from one to another isn't counted for both.
pub fn Sampler.sample(edit self) -> Sample {
  var ended_faults = if @root is some(root) {
    read_stat(root, "/proc/{root}")?.child_faults else 0
  } else {
    0
  }

  (importers, servers) = @list_processes()
  var listed = List<Found>()
  ended_faults += find_each(importers, is_server: false, edit listed)
  servers_ended_faults = find_each(servers, is_server: true, edit listed)
  totals = Totals {
    ..machine_totals(@page),
    ended_faulted: bytes_in(ended_faults, @page),
    servers_ended_faulted: bytes_in(servers_ended_faults, @page),
  }

  @stock.now = machine_shared()
  at_start = listed.map(process => read_resident(process, @page))
  var looks = List<(Found, Resident, Look)>(), stages = Map<Int, Text>()
  for at, process in listed {
    // The name is read before the memory, so that an exec can't put the old program's memory under
    // the new name.
    @name(process, stages)
    edit known = @known[process.id()]
    stages[process.pid] = known.stage

    before = at_start[at] else continue
    known.borrowed = min(known.borrowed, before.all_private())
    if process.stat.may_be_vfork() { continue }
    look = read_memory(process, before, @page) else continue
    if look.private is some(private) { known.borrowed = min(known.borrowed, private.in_common) }
    looks.push((process, before, look))
  }

  lasted = looks.filter_map(((process, before, look)) => {
    after = try read_resident(process, @page)
    if is_unchanged(process) {
      Sampled { process, stage: stages[process.pid], before, look, after }
    } else {
      none
    }
  })

  if not @has_warned and lasted.any(each => each.process.is_server and each.look.hides_shares) {
    Log.line("mapfit: a server hides its shares, so its shared memory may be undercounted")
    @has_warned = true
  }

  private = forks.charges(lasted.map(each => each.member(@known[each.process.id()].borrowed)))
  shared = @shared_charges(lasted)
  readings = List.filled_by(lasted.size, at => lasted[at].reading(private[at], shared[at]))

  // A listing can overlook a process while its siblings end.
  ids = Set.of(listed.map(process => process.id()))
  @known.retain((id, _) => ids.has(id) or identify(id.pid) == id)

  was_read = Set.of(readings.map(reading => reading.process))
  Sample { readings, skipped: ids.keys().filter(id => not was_read.has(id)), totals }
}

// A run is named when it's first seen, since it may then move to another folder. A process can't be
// looked up once its first thread has exited, and then keeps the stage that it had.
fn Sampler.name(edit self, process: Found, stages: Map<Int, Text>) {
  id = process.id()
  known = copy @known.get_or_insert(id, Known { stage: process.stat.name })
  run = run_of(process) else return
  if known.run == run { return }
  stage = @stage_of_fork(process, run) else stage_of(process, run, stages) else return
  @known[id] = Known { ..known, stage, run }
}

// Its parent may have ended. But that one is preferred, since two runs can be alike by chance.
fn Sampler.stage_of_fork(self, process: Found, run: Run) -> Text? {
  if not process.stat.is_fork { return none }
  alike = @known.filter_map((id, known) => if known.run == run { id } else { none })
  @known[try alike.max_by(id => id.pid == process.stat.parent)].stage
}

// Returns the importer's processes and then the servers', each once, and after its parent.
fn Sampler.list_processes(edit self) -> (List<Int>, List<Int>) {
  // If a server adopts this program as an orphan, what's below it still isn't the server's.
  var found = Set.of([Process.pid()])
  if @root is some(root) { add_descendants(root, edit found) }
  first_server = found.size
  for process in @watched {
    if found.has(process.pid) or identify(process.pid) != process { continue }
    found.add(process.pid)
    add_descendants(process.pid, edit found)
  }

  pids = found.keys()
  @watched = pids[first_server..].filter_map(identify)
  (pids[1..first_server], pids[first_server..])
}

// Adds those that are running to `listed`, and returns the faults of all that have ended. Parents
// come first, so a child that's waited for meanwhile isn't counted in both places.
fn find_each(pids: [Int], is_server: Bool, edit listed: List<Found>) -> Int {
  var ended_faults = 0
  for pid in pids {
    if find(pid) is some(process) {
      ended_faults += process.stat.child_faults
      listed.push(Found { ..process, is_server })
    } else if read_stat(pid, "/proc/{pid}") is some(ended) and not ended.is_reaped {
      ended_faults += ended.faults + ended.child_faults
    }
  }

  ended_faults
}

// Inherited pages that it let go may have been counted for the processes that still have them.
fn Sampled.passed_on(self) -> Amount {
  trend = Trend { before: @before.private, during: @look.resident.private, after: @after.private }
  min(trend.let_go(), @look.private?.common_share else 0)
}

fn Sampled.member(self, borrowed: Amount) -> Member {
  Member {
    family: @process.stat.stack,
    birth: (@process.stat.start_time, @process.pid),
    share: @look.private_share - @passed_on(),
    whole: min(@look.private?.whole else 0, @after.all_private()),
    borrowed,
  }
}

fn Sampled.reading(self, private: Amount, shared: Amount) -> Reading {
  fall = max(@look.resident.private - @after.private, 0)
  anonymous = amounts.total([@look.resident.private, @look.resident.shared])
  Reading {
    process: @process.id(),
    stage: @stage,
    needed: amounts.total([private, shared]),

    // What it passed on may have been a spike of its own, which mustn't pass for one that was seen.
    anonymous: anonymous - min(@passed_on(), fall),
    files: @look.files,
    code: @look.code,
    high_water: @look.high_water,
    faulted: @look.faulted,
    is_fork: @process.stat.is_fork,
    is_server: @process.is_server,
  }
}

fn Sampled.share(self) -> Share {
  amount = @look.shared_share
  if @look.hides_shares { return Share { amount, sure: 0 } }
  during = max(@look.resident.shared, amount)
  trend = Trend { before: @before.shared, during, after: @after.shared }
  Share { amount, sure: max(amount - trend.taken_up() - trend.let_go(), 0) }
}

// The shared memory that it had all along, in full. The kernel counts a page once for each mapping.
fn Sampled.touched(self) -> Amount {
  all_mappings = amounts.total(@look.mapped.map(region => region.size))
  repeated = all_mappings - regions.room(@look.mapped)
  max(min(@look.touched, min(@before.shared, @after.shared)) - repeated, 0)
}

fn Sampler.shared_charges(edit self, lasted: [Sampled]) -> List<Amount> {
  servers = lasted.filter(each => each.process.is_server)
  served = shares.least_total(servers.map(each => each.share()))
  if @root is none {
    @stock = Stock { now: @stock.now, before: @stock.now, servers_before: served }
  }

  // The regions are only read if there's shared memory that could count.
  could_count = @has_leftovers or servers.size > 0 or @stock.gained() > 0
  all = lasted.map(each => Holder {
    stage: each.stage,
    is_server: each.process.is_server,
    share: each.share(),
    touched: each.touched(),
    faulted: max(each.after.faulted - each.before.faulted, 0),
    mapped: if could_count or each.before.shared > 0 { each.regions() } else { [] },
    hides: each.look.hides_shares,
  })

  // The files may have grown since the machine's total was read.
  written = regions.written_since(@began, holders.own_regions(all))
  most = if written == 0 { @stock.now } else { max(@stock.now, machine_shared()) }
  @stock.write_off(max(most - written, 0), served)
  @stock.lent = max(@stock.lent, holders.lent(all))
  holders.charges(all, @stock)
}

// One that hides its share hides its regions too, and may be alone in all that it has touched.
fn Sampled.regions(self) -> List<Region> {
  if @look.hides_shares {
    return [Region { id: "{@process.pid}", size: @look.resident.shared }]
  }

  // Its share may be of a region that it has unmapped since. But a server's regions count in full,
  // so one mustn't be added to the one that has replaced it.
  mapped = read_regions(@process)
  if @process.is_server { mapped } else { @look.mapped + mapped }
}

fn add_descendants(root: Int, edit found: Set<Int>) {
  var waiting: List<Int> = [root]
  while waiting.pop() is some(pid) {
    for child in children_of(pid) {
      // A child can be listed twice, if the thread that started it exits while we read.
      if not found.has(child) { waiting.push(child) }
      found.add(child)
    }
  }
}

pub fn children_of(pid: Int) -> List<Int> {
  var children = List<Int>()
  for thread in threads_of(pid) {
    listing = read_if_running("{thread}/children") else continue
    for word in listing.words() { children.push(word.to_int() else fail Garbled { pid }) }
  }

  children
}

fn threads_of(pid: Int) -> List<Path> {
  names = io.list_names("/proc/{pid}/task") catch e {
    if not is_gone(e) { fail e }
    return []
  }

  // The first thread usually lives the longest, so it's the one to read.
  names.sorted_by(name => name != "{pid}").map(name => thread_folder(pid, name))
}

fn thread_folder(pid: Int, thread: Str) -> Path { "/proc/{pid}/task/{thread}" }

pub fn is_running(pid: Int) -> Bool { find(pid) is not none }

// This goes by its first thread, whose file stays even if that thread exits.
pub fn identify(pid: Int) -> ProcessId? {
  ProcessId { pid, start_time: (try read_stat(pid, "/proc/{pid}")).start_time }
}

// A later thread's number has a folder in /proc too, which shows the whole of its process.
pub fn is_thread(pid: Int) -> Bool {
  count_in("/proc/{pid}/status", "Tgid:\t") is some(process) and process != pid
}

// The process, its parent and so on.
pub fn lineage_of(pid: Int) -> List<Int> {
  var lineage = Set<Int>(), next = pid
  while next > 0 and lineage.add(next) { next = read_stat(next, "/proc/{next}")?.parent else 0 }
  lineage.keys()
}

pub fn stage_if_running(pid: Int) -> Text? {
  process = try find(pid)
  stage_of(process, try run_of(process), Map()) else process.stat.name
}

fn find(pid: Int) -> Found? {
  for folder in threads_of(pid) {
    if read_stat(pid, folder) is some(stat) and stat.has_memory {
      return Found { pid, folder, stat }
    }
  }

  none
}

fn is_unchanged(process: Found) -> Bool {
  now = read_stat(process.pid, process.folder) else return false
  now.has_memory
    and now.start_time == process.stat.start_time
    and now.is_fork == process.stat.is_fork
    and now.stack == process.stat.stack
}

fn read_stat(pid: Int, folder: Path) -> Stat? {
  parse_stat(try read_if_running("{folder}/stat")) else fail Garbled { pid }
}

// The flag PF_FORKNOEXEC.
const forked_without_exec = 0x40

// The name is in parentheses, and may hold any characters. proc(5) numbers the fields after it
// from 3.
fn parse_stat(line: Str) -> Stat? {
  (name, rest) = (try line.cut('(').1).cut_last(')')
  fields = (try rest).words().list()
  flags = try (try fields.get(9 - 3)).to_int()
  start_time = try (try fields.get(22 - 3)).to_int()
  address_space = try fields.get(23 - 3)
  user_ticks = try (try fields.get(14 - 3)).to_int()
  system_ticks = try (try fields.get(15 - 3)).to_int()
  Stat {
    name,
    parent: try (try fields.get(4 - 3)).to_int(),
    start_time,
    stack: try (try fields.get(28 - 3)).to_int(),
    is_fork: (flags & forked_without_exec) != 0,
    has_memory: address_space != "0",
    is_busy: fields[0] == "R" or fields[0] == "D",
    cpu_ticks: try user_ticks.checked_add(system_ticks),
    faults: try (try fields.get(10 - 3)).to_int(),
    child_faults: try (try fields.get(11 - 3)).to_int(),
    is_reaped: fields[0] == "X",
  }
}

fn read_resident(process: Found, page: PageSize) -> Resident? {
  resident = try resident_in(try read_if_running("{process.folder}/status"))
  if resident.shared == 0 { return resident }
  Resident { ..resident, faulted: try read_faulted(process, page) }
}

// This file has the faults of all its threads.
fn read_faulted(process: Found, page: PageSize) -> Int? {
  bytes_in((try read_stat(process.pid, "/proc/{process.pid}")).faults, page)
}

fn read_regions(process: Found) -> List<Region> {
  (read_if_allowed("{process.folder}/maps") else "").lines().filter_map(regions.parse)
}

fn resident_in(status: Str) -> Resident? {
  Resident {
    private: try sum_of(status, ["RssAnon"]),
    swapped: try sum_of(status, ["VmSwap"]),
    shared: try sum_of(status, ["RssShmem"]),
  }
}

fn read_memory(found: Found, before: Resident, page: PageSize) -> Look? {
  faulted = try read_faulted(found, page)
  mapped = if before.shared > 0 { read_regions(found) } else { [] }
  rollup = try read_if_allowed("{found.folder}/smaps_rollup")
  status = try read_if_running("{found.folder}/status")

  // Where there are no shares, whole pages are counted, which can only be too much. A process that
  // has begun to exit has none of these fields.
  private_share = sum_of(rollup, ["Pss_Anon", "SwapPss", "Private_Hugetlb"])
    else sum_of(status, ["RssAnon", "VmSwap", "HugetlbPages"])
    else try sum_of(status, ["RssAnon", "VmSwap"])  // The kernel has no huge pages.
  files = try sum_of(status, ["RssFile"])
  resident = try resident_in(status)
  shared_share = sum_of(rollup, ["Pss_Shmem"])
  Look {
    resident,
    private_share,
    shared_share: shared_share else resident.shared,
    hides_shares: shared_share is none,
    touched: touched_in(rollup, files) else 0,
    mapped,
    private: private_in(rollup),
    files,
    code: min(files, try sum_of(status, ["VmExe", "VmLib"])),
    high_water: try sum_of(status, ["VmHWM"]),
    faulted,
  }
}

// Unlike its status, this leaves out a region that's still being unmapped.
fn touched_in(rollup: Str, files: Amount) -> Amount? {
  Amount.of((try sum_of(rollup, ["Rss"])) - (try sum_of(rollup, ["Anonymous"])) - files)
}

fn private_in(rollup: Str) -> Private? {
  in_ram = try sum_of(rollup, ["Anonymous"])
  share = try sum_of(rollup, ["Pss_Anon"])
  swapped = try sum_of(rollup, ["Swap"])

  // Its share of a page that others have too is no more than theirs.
  common_share = try Amount.of(min(share, in_ram - share))
  of_any_kind = try sum_of(rollup, ["Shared_Clean", "Shared_Dirty"])
  Private {
    whole: amounts.total([in_ram, swapped]),
    in_common: amounts.total([min(in_ram - share + common_share, of_any_kind), swapped]),
    common_share,
  }
}

fn run_of(process: Found) -> Run? {
  Run { stack: process.stat.stack, command_line: try read_if_running("{process.folder}/cmdline") }
}

// `stages` has that of its parent, by pid.
fn stage_of(process: Found, run: Run, stages: Map<Int, Text>) -> Text? {
  :ok(info) = Machine.process(process.pid) else return none
  words = run.command_line.split('\0').map(word => copy word)
  variables = read_if_allowed("{process.folder}/environ") else ""
  name = Command {
    executable: if words[0].ends_with("/{info.name}") { words[0] } else { info.name },
    words: [words[0]] + words[1..].filter(word => not word.is_empty()),
    short_name: process.stat.name,
    folder: scripts.folder_at("{process.folder}/cwd"),
    pwd: variables.split('\0').filter_map(variable => variable.strip_prefix("PWD=")).first(),
  }.stage()

  // A forked worker may have written a title over its path, as PostgreSQL's do.
  if process.stat.is_fork
      and stages.get(info.parent) is some(parent)
      and programs.file_name(parent) == name {
    return parent
  }

  name
}

// Adds up lines such as "VmRSS:   12 kB". Returns none unless they're all there.
fn sum_of(file: Str, names: [Str]) -> Amount? {
  var parts = List<Amount>()
  for line in file.lines() {
    (name, some(value)) = line.cut(':') else continue
    if not names.has(name) { continue }
    count = try value.trim().trim_suffix(" kB").parse_digits(10)
    parts.push(try Amount.of(try count.checked_mul(kib)))
  }

  if parts.size == names.size { amounts.total(parts) } else { none }
}

fn read_if_running(path: Path) -> Text? {
  contents = io.read(path) catch e {
    if not is_gone(e) { fail e }
    return none
  }

  contents.utf8_lossy()
}

// Only root may read some files of a process that's set-uid or can't be dumped. They count as
// empty.
fn read_if_allowed(path: Path) -> Text? {
  read_if_running(path) catch io.Error { reason: :denied, .. } { "" }
}

// The error ESRCH, which a process's files give while it exits.
const no_such_process = 3

fn is_gone(e: io.Error) -> Bool {
  e.reason is :missing or FileInfo.take_cause(e.reason)?.number == no_such_process
}
