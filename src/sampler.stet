// Samples the importer's tree of processes, and any servers'.
import unix
import ./amounts { Amount, off_the_scale }
import ./forks { Member }
import ./holders { Holder, Stock }
import ./naming { Namer }
import ./proc { Found, Look, PageSize, Resident }
import ./regions { Region }
import ./samples { ProcessId, Reading, Sample, Totals }
import ./shares { Share, Trend }
import ./trees

// A process that lasted through the sample, with what it had before any was read and after all
// were.
data Sampled { process: Found, stage: Text, before: Resident, look: Look, after: Resident }

// - `root`: the importer's processes are those below this one. It's none until the importer starts.
// - `watched`: the servers' processes, with parents first.
// - `began`: when the trial did. It `has_leftovers` if there were files in /dev/shm then.
// - `stock`: the machine's shared memory, as of its last sample.
// - `borrowed`: for each process that it has found, the least private memory that that one has ever
//   had in common with others. It made the rest itself, so no older process has that.
// - `has_warned`: it has said that a server hides its shares.
pub type Sampler {
  page: PageSize,
  root: Int? = none,
  watched: List<ProcessId>,
  began: Moment = Moment.epoch(),
  has_leftovers: Bool = false,
  stock: Stock = Stock {},
  namer: Namer = Namer.new(),
  borrowed: Map<ProcessId, Amount> = Map(),
  has_warned: Bool = false,
}

// No server may come before one that's its ancestor.
pub fn Sampler.new(page: PageSize, servers: [ProcessId]) -> Sampler {
  Sampler { page, watched: servers }
}

// Returns how things stand just before the importer starts. That takes two samples, since one can
// leave out the faults of a server's worker that ends meanwhile.
pub fn Sampler.begin_trial(edit self) -> List<Sample> {
  @root = none
  @began = Clock.now()
  @has_leftovers = regions.has_files()
  [@sample(), @sample()]
}

pub fn Sampler.follow(edit self, root: Int) { @root = root }

// Reading takes time, so this lists the processes, reads them, and then drops any that has ended or
// called exec meanwhile. So those that it returns really did run at one moment, and a page that
// passed from one to another isn't counted for both.
pub fn Sampler.sample(edit self) -> Sample {
  listing = trees.list(@root, edit @watched)
  listed = listing.running
  totals = Totals {
    ..proc.machine_totals(@page),
    ended_faulted: proc.bytes_in(listing.ended_faults, @page),
    servers_ended_faulted: proc.bytes_in(listing.servers_ended_faults, @page),
  }

  @stock.now = proc.machine_shared()
  at_start = listed.map(process => proc.read_resident(process, @page))
  var looks = List<(Found, Text, Resident, Look)>()
  for at, process in listed {
    // The name is read before the memory, so that an exec can't put the old program's memory under
    // the new name.
    stage = @namer.stage_of(process, listed[..at])
    edit borrowed = @borrowed.get_or_insert(process.id(), off_the_scale)
    before = at_start[at] else continue
    borrowed = min(borrowed, before.all_private())
    if process.stat.may_be_vfork() { continue }
    look = proc.read_memory(process, before, @page) else continue
    if look.private is some(private) { borrowed = min(borrowed, private.in_common) }
    looks.push((process, stage, before, look))
  }

  lasted = looks.filter_map(((process, stage, before, look)) => {
    after = try proc.read_resident(process, @page)
    if proc.is_unchanged(process) { Sampled { process, stage, before, look, after } } else { none }
  })

  if not @has_warned and lasted.any(each => each.process.is_server and each.look.hides_shares) {
    Log.line("mapfit: a server hides its shares, so its shared memory may be undercounted")
    @has_warned = true
  }

  private = forks.charges(lasted.map(each => each.member(@borrowed[each.process.id()])))
  shared = @shared_charges(lasted)
  readings = List.filled_by(lasted.size, at => lasted[at].reading(private[at], shared[at]))

  // A listing can overlook a process while its siblings end.
  ids = Set.of(listed.map(process => process.id()))
  ended = Set.of(@borrowed.keys().filter(id => not ids.has(id) and proc.identify(id.pid) != id))
  @namer.forget(ended)
  @borrowed.retain((id, _) => not ended.has(id))

  was_read = Set.of(readings.map(reading => reading.process))
  Sample { readings, skipped: ids.keys().filter(id => not was_read.has(id)), totals }
}

// Inherited pages that it let go may have been counted for the processes that still have them.
fn Sampled.passed_on(self) -> Amount {
  trend = Trend { before: @before.private, during: @look.resident.private, after: @after.private }
  min(trend.let_go(), @look.private?.common_share else 0)
}

fn Sampled.member(self, borrowed: Amount) -> Member {
  Member {
    family: @process.stat.stack,
    birth: (@process.stat.start_time, @process.pid),
    share: @look.private_share - @passed_on(),
    whole: min(@look.private?.whole else 0, @after.all_private()),
    borrowed,
  }
}

fn Sampled.reading(self, private: Amount, shared: Amount) -> Reading {
  fall = max(@look.resident.private - @after.private, 0)
  anonymous = amounts.total([@look.resident.private, @look.resident.shared])
  Reading {
    process: @process.id(),
    stage: @stage,
    needed: amounts.total([private, shared]),

    // What it passed on may have been a spike of its own, which mustn't pass for one that was seen.
    anonymous: anonymous - min(@passed_on(), fall),
    files: @look.files,
    code: @look.code,
    high_water: @look.high_water,
    faulted: @look.faulted,
    is_fork: @process.stat.is_fork,
    is_server: @process.is_server,
  }
}

fn Sampled.share(self) -> Share {
  amount = @look.shared_share
  if @look.hides_shares { return Share { amount, sure: 0 } }
  during = max(@look.resident.shared, amount)
  trend = Trend { before: @before.shared, during, after: @after.shared }
  Share { amount, sure: max(amount - trend.taken_up() - trend.let_go(), 0) }
}

// The shared memory that it had all along, in full. The kernel counts a page once for each mapping.
fn Sampled.touched(self) -> Amount {
  all_mappings = amounts.total(@look.mapped.map(region => region.size))
  repeated = all_mappings - regions.room(@look.mapped)
  max(min(@look.touched, min(@before.shared, @after.shared)) - repeated, 0)
}

fn Sampler.shared_charges(edit self, lasted: [Sampled]) -> List<Amount> {
  servers = lasted.filter(each => each.process.is_server)
  served = shares.least_total(servers.map(each => each.share()))
  if @root is none {
    @stock = Stock { now: @stock.now, before: @stock.now, servers_before: served }
  }

  // The regions are only read if there's shared memory that could count.
  could_count = @has_leftovers or servers.size > 0 or @stock.gained() > 0
  all = lasted.map(each => Holder {
    stage: each.stage,
    is_server: each.process.is_server,
    share: each.share(),
    touched: each.touched(),
    faulted: max(each.after.faulted - each.before.faulted, 0),
    mapped: if could_count or each.before.shared > 0 { each.regions() } else { [] },
    hides: each.look.hides_shares,
  })

  // The files may have grown since the machine's total was read.
  written = regions.written_since(@began, holders.own_regions(all))
  most = if written == 0 { @stock.now } else { max(@stock.now, proc.machine_shared()) }
  @stock.write_off(max(most - written, 0), served)
  @stock.lent = max(@stock.lent, holders.lent(all))
  holders.charges(all, @stock)
}

// One that hides its share hides its regions too, and may be alone in all that it has touched.
fn Sampled.regions(self) -> List<Region> {
  if @look.hides_shares {
    return [Region { id: "{@process.pid}", size: @look.resident.shared }]
  }

  // Its share may be of a region that it has unmapped since. But a server's regions count in full,
  // so one mustn't be added to the one that has replaced it.
  mapped = proc.read_regions(@process)
  if @process.is_server { mapped } else { @look.mapped + mapped }
}
