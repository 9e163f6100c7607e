// Takes samples of the importer's processes and any servers': lists them, names them, reads their
// memory and has it charged.
import ./amounts { Amount }
import ./charges { Meter, Sampled }
import ./naming { Namer }
import ./proc { Found, Look, PageSize, Resident }
import ./samples { ProcessId, Sample, Totals }
import ./trees { Listing }

// - `watched`: the servers' processes, with parents first.
// - `has_warned`: it has said that a server hides its shares.
pub type Sampler {
  page: PageSize,
  watched: List<ProcessId>,
  namer: Namer = Namer.new(),
  meter: Meter = Meter.new(),
  has_warned: Bool = false,
}

// No server may come before one that's its ancestor.
pub fn Sampler.new(page: PageSize, servers: [ProcessId]) -> Sampler {
  Sampler { page, watched: servers }
}

// Returns how things stand just before the importer starts. That takes two samples, since one can
// leave out the faults of a server's worker that ends meanwhile.
pub fn Sampler.begin_trial(edit self) -> List<Sample> {
  @meter.begin_trial()
  [@baseline(), @baseline()]
}

// Samples the servers while no importer is running. Later gains are counted from here.
pub fn Sampler.baseline(edit self) -> Sample {
  survey = @survey(root: none)
  @meter.set_baseline(survey.lasted, survey.machine_shared)
  @settle(survey)
}

// The importer's processes are those below `root`.
pub fn Sampler.sample(edit self, root: Int) -> Sample {
  survey = @survey(root)
  @settle(survey)
}

// What a sample found, before anyone is charged.
data Survey {
  listed: Set<ProcessId>,
  lasted: List<Sampled>,
  machine_shared: Amount,
  totals: Totals,
}

fn Sampler.survey(edit self, root: Int?) -> Survey {
  listing = trees.list(root, edit @watched)
  totals = totals_of(listing, @page)
  machine_shared = proc.machine_shared()
  lasted = @read_all(listing.running)
  if not @has_warned and lasted.any(each => each.process.is_server and each.look.hides_shares) {
    Log.line("mapfit: a server hides its shares, so its shared memory may be undercounted")
    @has_warned = true
  }

  listed = Set.of(listing.running.map(process => process.id()))
  Survey { listed, lasted, machine_shared, totals }
}

fn totals_of(listing: Listing, page: PageSize) -> Totals {
  Totals {
    ..proc.machine_totals(page),
    ended_faulted: proc.bytes_in(listing.ended_faults, page),
    servers_ended_faulted: proc.bytes_in(listing.servers_ended_faults, page),
  }
}

// Reading takes time, so this drops any process that has ended or called exec meanwhile. So those
// that it returns really did run at one moment, and a page that passed from one to another isn't
// counted for both.
fn Sampler.read_all(edit self, listed: [Found]) -> List<Sampled> {
  at_start = listed.map(process => proc.read_resident(process, @page))
  var looks = List<(Found, Text, Resident, Look)>()
  for at, process in listed {
    // The name is read before the memory, so that an exec can't put the old program's memory under
    // the new name.
    stage = @namer.stage_of(process, earlier: listed[..at])
    before = at_start[at] else continue
    look = if process.stat.may_be_vfork() { none } else { proc.read_memory(process, before, @page) }
    @meter.note(process.id(), before, look)
    looks.push((process, stage, before, look else continue))
  }

  looks.filter_map(((process, stage, before, look)) => {
    after = try proc.read_resident(process, @page)
    if proc.is_unchanged(process) { Sampled { process, stage, before, look, after } } else { none }
  })
}

fn Sampler.settle(edit self, survey: Survey) -> Sample {
  readings = @meter.charge(survey.lasted, survey.machine_shared)
  @forget_ended(survey.listed)
  was_read = Set.of(readings.map(reading => reading.process))
  skipped = survey.listed.keys().filter(id => not was_read.has(id))
  Sample { readings, skipped, totals: survey.totals }
}

// A listing can overlook a process while its siblings end, so each that it lacks is looked up.
fn Sampler.forget_ended(edit self, listed: Set<ProcessId>) {
  ended =
    Set.of(@namer.processes().filter(id => not listed.has(id) and proc.identify(id.pid) != id))
  @namer.forget(ended)
  @meter.forget(ended)
}
