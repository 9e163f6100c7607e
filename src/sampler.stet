// Samples the importer's tree of processes, and any servers'.
import unix
import ./amounts { Amount, off_the_scale }
import ./forks { Member }
import ./holders { Holder, Stock }
import ./proc { Found, Look, PageSize, Resident }
import ./programs
import ./regions { Region }
import ./samples { ProcessId, Reading, Sample, Totals }
import ./scripts { Command }
import ./shares { Share, Trend }

// One start of a program. Its forks have the same, until they call exec or take a title.
data Run { stack: Int, command_line: Text }

// What's known of a process from earlier samples.
// - `run`: the one that its `stage` was worked out for, if it could be.
// - `borrowed`: the least private memory that it has ever had in common with others. It made the
//   rest itself, so no older process has that.
data Known { stage: Text, run: Run? = none, borrowed: Amount = off_the_scale }

// A process that lasted through the sample, with what it had before any was read and after all
// were.
data Sampled { process: Found, stage: Text, before: Resident, look: Look, after: Resident }

// - `root`: the importer's processes are those below this one. It's none until the importer starts.
// - `watched`: the servers' processes, with parents first. It keeps each one that it has found,
//   since one that loses its parent can't be found again.
// - `began`: when the trial did. It `has_leftovers` if there were files in /dev/shm then.
// - `stock`: the machine's shared memory, as of its last sample.
// - `known`: each process that it has found, until that ends.
// - `has_warned`: it has said that a server hides its shares.
pub type Sampler {
  page: PageSize,
  root: Int? = none,
  watched: List<ProcessId>,
  began: Moment = Moment.epoch(),
  has_leftovers: Bool = false,
  stock: Stock = Stock {},
  known: Map<ProcessId, Known> = Map(),
  has_warned: Bool = false,
}

// No server may come before one that's its ancestor.
pub fn Sampler.new(page: PageSize, servers: [ProcessId]) -> Sampler {
  Sampler { page, watched: servers }
}

// Returns how things stand just before the importer starts. That takes two samples, since one can
// leave out the faults of a server's worker that ends meanwhile.
pub fn Sampler.begin_trial(edit self) -> List<Sample> {
  @root = none
  @began = Clock.now()
  @has_leftovers = regions.has_files()
  [@sample(), @sample()]
}

pub fn Sampler.follow(edit self, root: Int) { @root = root }

// Reading takes time, so this lists the processes, reads them, and then drops any that has ended or
// called exec meanwhile. So those that it returns really did run at one moment, and a page that
// passed from one to another isn't counted for both.
pub fn Sampler.sample(edit self) -> Sample {
  var ended_faults = if @root is some(root) { proc.stat_of(root)?.child_faults else 0 } else { 0 }

  (importers, servers) = @list_processes()
  var listed = List<Found>()
  ended_faults += find_each(importers, is_server: false, edit listed)
  servers_ended_faults = find_each(servers, is_server: true, edit listed)
  totals = Totals {
    ..proc.machine_totals(@page),
    ended_faulted: proc.bytes_in(ended_faults, @page),
    servers_ended_faulted: proc.bytes_in(servers_ended_faults, @page),
  }

  @stock.now = proc.machine_shared()
  at_start = listed.map(process => proc.read_resident(process, @page))
  var looks = List<(Found, Resident, Look)>(), stages = Map<Int, Text>()
  for at, process in listed {
    // The name is read before the memory, so that an exec can't put the old program's memory under
    // the new name.
    @name(process, stages)
    edit known = @known[process.id()]
    stages[process.pid] = known.stage

    before = at_start[at] else continue
    known.borrowed = min(known.borrowed, before.all_private())
    if process.stat.may_be_vfork() { continue }
    look = proc.read_memory(process, before, @page) else continue
    if look.private is some(private) { known.borrowed = min(known.borrowed, private.in_common) }
    looks.push((process, before, look))
  }

  lasted = looks.filter_map(((process, before, look)) => {
    after = try proc.read_resident(process, @page)
    if proc.is_unchanged(process) {
      Sampled { process, stage: stages[process.pid], before, look, after }
    } else {
      none
    }
  })

  if not @has_warned and lasted.any(each => each.process.is_server and each.look.hides_shares) {
    Log.line("mapfit: a server hides its shares, so its shared memory may be undercounted")
    @has_warned = true
  }

  private = forks.charges(lasted.map(each => each.member(@known[each.process.id()].borrowed)))
  shared = @shared_charges(lasted)
  readings = List.filled_by(lasted.size, at => lasted[at].reading(private[at], shared[at]))

  // A listing can overlook a process while its siblings end.
  ids = Set.of(listed.map(process => process.id()))
  @known.retain((id, _) => ids.has(id) or proc.identify(id.pid) == id)

  was_read = Set.of(readings.map(reading => reading.process))
  Sample { readings, skipped: ids.keys().filter(id => not was_read.has(id)), totals }
}

// A run is named when it's first seen, since it may then move to another folder. A process can't be
// looked up once its first thread has exited, and then keeps the stage that it had.
fn Sampler.name(edit self, process: Found, stages: Map<Int, Text>) {
  id = process.id()
  known = copy @known.get_or_insert(id, Known { stage: process.stat.name })
  run = run_of(process) else return
  if known.run == run { return }
  stage = @stage_of_fork(process, run) else stage_of(process, run, stages) else return
  @known[id] = Known { ..known, stage, run }
}

// Its parent may have ended. But that one is preferred, since two runs can be alike by chance.
fn Sampler.stage_of_fork(self, process: Found, run: Run) -> Text? {
  if not process.stat.is_fork { return none }
  alike = @known.filter_map((id, known) => if known.run == run { id } else { none })
  @known[try alike.max_by(id => id.pid == process.stat.parent)].stage
}

// Returns the importer's processes and then the servers', each once, and after its parent.
fn Sampler.list_processes(edit self) -> (List<Int>, List<Int>) {
  // If a server adopts this program as an orphan, what's below it still isn't the server's.
  var found = Set.of([Process.pid()])
  if @root is some(root) { add_descendants(root, edit found) }
  first_server = found.size
  for process in @watched {
    if found.has(process.pid) or proc.identify(process.pid) != process { continue }
    found.add(process.pid)
    add_descendants(process.pid, edit found)
  }

  pids = found.keys()
  @watched = pids[first_server..].filter_map(proc.identify)
  (pids[1..first_server], pids[first_server..])
}

// Adds those that are running to `listed`, and returns the faults of all that have ended. Parents
// come first, so a child that's waited for meanwhile isn't counted in both places.
fn find_each(pids: [Int], is_server: Bool, edit listed: List<Found>) -> Int {
  var ended_faults = 0
  for pid in pids {
    if proc.find(pid) is some(process) {
      ended_faults += process.stat.child_faults
      listed.push(Found { ..process, is_server })
    } else if proc.stat_of(pid) is some(ended) and not ended.is_reaped {
      ended_faults += ended.faults + ended.child_faults
    }
  }

  ended_faults
}

// Inherited pages that it let go may have been counted for the processes that still have them.
fn Sampled.passed_on(self) -> Amount {
  trend = Trend { before: @before.private, during: @look.resident.private, after: @after.private }
  min(trend.let_go(), @look.private?.common_share else 0)
}

fn Sampled.member(self, borrowed: Amount) -> Member {
  Member {
    family: @process.stat.stack,
    birth: (@process.stat.start_time, @process.pid),
    share: @look.private_share - @passed_on(),
    whole: min(@look.private?.whole else 0, @after.all_private()),
    borrowed,
  }
}

fn Sampled.reading(self, private: Amount, shared: Amount) -> Reading {
  fall = max(@look.resident.private - @after.private, 0)
  anonymous = amounts.total([@look.resident.private, @look.resident.shared])
  Reading {
    process: @process.id(),
    stage: @stage,
    needed: amounts.total([private, shared]),

    // What it passed on may have been a spike of its own, which mustn't pass for one that was seen.
    anonymous: anonymous - min(@passed_on(), fall),
    files: @look.files,
    code: @look.code,
    high_water: @look.high_water,
    faulted: @look.faulted,
    is_fork: @process.stat.is_fork,
    is_server: @process.is_server,
  }
}

fn Sampled.share(self) -> Share {
  amount = @look.shared_share
  if @look.hides_shares { return Share { amount, sure: 0 } }
  during = max(@look.resident.shared, amount)
  trend = Trend { before: @before.shared, during, after: @after.shared }
  Share { amount, sure: max(amount - trend.taken_up() - trend.let_go(), 0) }
}

// The shared memory that it had all along, in full. The kernel counts a page once for each mapping.
fn Sampled.touched(self) -> Amount {
  all_mappings = amounts.total(@look.mapped.map(region => region.size))
  repeated = all_mappings - regions.room(@look.mapped)
  max(min(@look.touched, min(@before.shared, @after.shared)) - repeated, 0)
}

fn Sampler.shared_charges(edit self, lasted: [Sampled]) -> List<Amount> {
  servers = lasted.filter(each => each.process.is_server)
  served = shares.least_total(servers.map(each => each.share()))
  if @root is none {
    @stock = Stock { now: @stock.now, before: @stock.now, servers_before: served }
  }

  // The regions are only read if there's shared memory that could count.
  could_count = @has_leftovers or servers.size > 0 or @stock.gained() > 0
  all = lasted.map(each => Holder {
    stage: each.stage,
    is_server: each.process.is_server,
    share: each.share(),
    touched: each.touched(),
    faulted: max(each.after.faulted - each.before.faulted, 0),
    mapped: if could_count or each.before.shared > 0 { each.regions() } else { [] },
    hides: each.look.hides_shares,
  })

  // The files may have grown since the machine's total was read.
  written = regions.written_since(@began, holders.own_regions(all))
  most = if written == 0 { @stock.now } else { max(@stock.now, proc.machine_shared()) }
  @stock.write_off(max(most - written, 0), served)
  @stock.lent = max(@stock.lent, holders.lent(all))
  holders.charges(all, @stock)
}

// One that hides its share hides its regions too, and may be alone in all that it has touched.
fn Sampled.regions(self) -> List<Region> {
  if @look.hides_shares {
    return [Region { id: "{@process.pid}", size: @look.resident.shared }]
  }

  // Its share may be of a region that it has unmapped since. But a server's regions count in full,
  // so one mustn't be added to the one that has replaced it.
  mapped = proc.read_regions(@process)
  if @process.is_server { mapped } else { @look.mapped + mapped }
}

fn add_descendants(root: Int, edit found: Set<Int>) {
  var waiting: List<Int> = [root]
  while waiting.pop() is some(pid) {
    for child in proc.children_of(pid) {
      // A child can be listed twice, if the thread that started it exits while we read.
      if not found.has(child) { waiting.push(child) }
      found.add(child)
    }
  }
}

// The process, its parent and so on.
pub fn lineage_of(pid: Int) -> List<Int> {
  var lineage = Set<Int>(), next = pid
  while next > 0 and lineage.add(next) { next = proc.stat_of(next)?.parent else 0 }
  lineage.keys()
}

pub fn stage_if_running(pid: Int) -> Text? {
  process = try proc.find(pid)
  stage_of(process, try run_of(process), Map()) else process.stat.name
}

fn run_of(process: Found) -> Run? {
  Run { stack: process.stat.stack, command_line: try proc.read_command_line(process) }
}

// `stages` has that of its parent, by pid.
fn stage_of(process: Found, run: Run, stages: Map<Int, Text>) -> Text? {
  :ok(info) = Machine.process(process.pid) else return none
  words = run.command_line.split('\0').map(word => copy word)
  pwd = proc.read_pwd(process)
  name = Command {
    executable: if words[0].ends_with("/{info.name}") { words[0] } else { info.name },
    words: [words[0]] + words[1..].filter(word => not word.is_empty()),
    short_name: process.stat.name,
    folder: scripts.folder_at("{process.folder}/cwd"),
    pwd,
  }.stage()

  // A forked worker may have written a title over its path, as PostgreSQL's do.
  if process.stat.is_fork
      and stages.get(info.parent) is some(parent)
      and programs.file_name(parent) == name {
    return parent
  }

  name
}
