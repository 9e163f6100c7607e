// Works out what each process is charged in a sample. Private memory is squared among forks, and
// shared memory among all its holders.
import ./amounts { Amount, off_the_scale }
import ./forks { Member }
import ./holders { Holder, Ownership, Stock }
import ./proc { Found, Look, Resident }
import ./regions { Region }
import ./samples { ProcessId, Reading }
import ./shares { Share, Trend }

// A process that lasted through the sample, with what it had before any was read and after all
// were.
pub data Sampled { process: Found, stage: Text, before: Resident, look: Look, after: Resident }

// What earlier samples add to the next one.
// - `began`: when the trial did. It `has_leftovers` if there were files in /dev/shm then.
// - `stock`: the machine's shared memory.
// - `borrowed`: the least private memory that each process has ever had in common with others. It
//   made the rest itself, so no older process has that.
pub type Meter {
  began: Moment = Moment.epoch(),
  has_leftovers: Bool = false,
  stock: Stock = Stock {},
  borrowed: Map<ProcessId, Amount> = Map(),
}

pub fn Meter.new() -> Meter { Meter {} }

pub fn Meter.begin_trial(edit self) {
  @began = Clock.now()
  @has_leftovers = regions.has_files()
}

// No importer is running, so none of the machine's shared memory is a gain.
pub fn Meter.set_baseline(edit self, all: [Sampled], in_machine: Amount) {
  @stock = Stock { now: in_machine, before: in_machine, servers_before: held_by_servers(all) }
}

// Whatever is read of a process counts here, even if the sample then skips it.
pub fn Meter.note(edit self, process: ProcessId, resident: Resident, look: Look?) {
  in_common = look?.private?.in_common else off_the_scale
  edit borrowed = @borrowed.get_or_insert(process, off_the_scale)
  borrowed = min(borrowed, min(resident.all_private(), in_common))
}

pub fn Meter.forget(edit self, ended: Set<ProcessId>) {
  @borrowed.retain((id, _) => not ended.has(id))
}

// Each process has to have been noted. `in_machine` is the machine's shared memory, just before any
// was read.
pub fn Meter.charge(edit self, all: [Sampled], in_machine: Amount) -> List<Reading> {
  private = forks.charges(all.map(each => each.member(@borrowed[each.process.id()])))
  shared = @shared_charges(all, in_machine)
  List.filled_by(all.size, at => all[at].reading(private[at], shared[at]))
}

fn Meter.shared_charges(edit self, all: [Sampled], in_machine: Amount) -> List<Amount> {
  @stock.now = in_machine

  // The regions are only read if there's shared memory that could count.
  could_count = @has_leftovers or all.any(each => each.process.is_server) or @stock.gained() > 0
  group = all.map(each => each.holder(needs_regions: could_count or each.before.shared > 0))
  ownership = Ownership.of(group)
  @stock.write_off(@left_from_before(ownership.surely_own()), held_by_servers(all))
  @stock.lent = max(@stock.lent, ownership.lent)
  holders.charges(group, ownership, @stock)
}

// The most of the machine's shared memory that can be older than the trial. That leaves out the
// importer's own files, once they've been written to.
fn Meter.left_from_before(self, own: [Region]) -> Amount {
  written = regions.written_since(@began, own)
  if written == 0 { return @stock.now }

  // The files may have grown since the machine's total was read.
  max(max(@stock.now, proc.machine_shared()) - written, 0)
}

// The shared memory that they're sure to have.
fn held_by_servers(all: [Sampled]) -> Amount {
  shares.least_total(all.filter(each => each.process.is_server).map(each => each.share()))
}

// Inherited pages that it let go may have been counted for the processes that still have them.
fn Sampled.passed_on(self) -> Amount {
  trend = Trend { before: @before.private, during: @look.resident.private, after: @after.private }
  min(trend.let_go(), @look.private?.common_share else 0)
}

fn Sampled.member(self, borrowed: Amount) -> Member {
  Member {
    family: @process.stat.stack,
    birth: (@process.stat.start_time, @process.pid),
    share: @look.private_share - @passed_on(),
    whole: min(@look.private?.whole else 0, @after.all_private()),
    borrowed,
  }
}

fn Sampled.reading(self, private: Amount, shared: Amount) -> Reading {
  fall = max(@look.resident.private - @after.private, 0)
  anonymous = amounts.total([@look.resident.private, @look.resident.shared])
  Reading {
    process: @process.id(),
    stage: @stage,
    needed: amounts.total([private, shared]),

    // What it passed on may have been a spike of its own, which mustn't pass for one that was seen.
    anonymous: anonymous - min(@passed_on(), fall),
    files: @look.files,
    code: @look.code,
    high_water: @look.high_water,
    faulted: @look.faulted,
    is_fork: @process.stat.is_fork,
    is_server: @process.is_server,
  }
}

fn Sampled.holder(self, needs_regions: Bool) -> Holder {
  Holder {
    stage: @stage,
    is_server: @process.is_server,
    share: @share(),
    touched: Share.sure_of(@touched()),
    faulted: max(@after.faulted - @before.faulted, 0),
    mapped: if needs_regions { @regions() } else { [] },
    hides: @look.hides_shares,
  }
}

fn Sampled.share(self) -> Share {
  amount = @look.shared_share
  if @look.hides_shares { return Share { amount, sure: 0 } }
  during = max(@look.resident.shared, amount)
  trend = Trend { before: @before.shared, during, after: @after.shared }
  Share { amount, sure: max(amount - trend.taken_up() - trend.let_go(), 0) }
}

// The shared memory that it had all along, in full. The kernel counts a page once for each mapping.
fn Sampled.touched(self) -> Amount {
  all_mappings = amounts.total(@look.mapped.map(region => region.size))
  repeated = all_mappings - regions.room(@look.mapped)
  max(min(@look.touched, min(@before.shared, @after.shared)) - repeated, 0)
}

// One that hides its share hides its regions too, and may be alone in all that it has touched.
fn Sampled.regions(self) -> List<Region> {
  if @look.hides_shares {
    return [Region { id: "{@process.pid}", size: @look.resident.shared }]
  }

  // Its share may be of a region that it has unmapped since. But a server's regions count in full,
  // so one mustn't be added to the one that has replaced it.
  mapped = proc.read_regions(@process)
  if @process.is_server { mapped } else { @look.mapped + mapped }
}
