// Works out what may have happened in the gaps between samples. The kernel's records don't tell
// memory from mapped files, so this can make a trial a lower bound, but it never raises a peak.
import ./amounts { Amount, mib }
import ./samples { ProcessId, Reading, Sample, Totals }
import ./trials { Snapshot }

// A process's latest reading, if it has had one, and what the total `stray_huge` was then.
// `sample` is the number of the last sample that found it, even if that one skipped it.
data Sighting { reading: Reading?, sample: Int, stray_huge: Int }

// A sample can overlook a process that's still running. If we forgot that one at once, all the
// faults of its life would seem to have come in one gap.
const samples_remembered = 50

// The kernel counts resident pages in batches, so a smaller rise than this may not be real.
const least_rise = mib

// Starting and ending take a small program less than this in faults. Without it, a script's many
// small commands would add up to a large process that no sample saw.
const overhead_per_process = mib

// What has happened since the totals last had the faults of every process that had ended. That's
// usually one gap. `stages` have lost a process, and `processes` counts the starts and ends.
data Endings { stages: Set<Text> = Set(), processes: Int = 0, huge_pages: Int = 0, gaps: Int = 0 }

// The faults of the importer's processes, or of the servers'. They're kept apart, so that those
// that one side loses can't hide the other's.
// - `seen_faulted`: the sum of `faulted` for every process so far, as of its latest reading.
// - `unseen_faulted`: what those that have ended are known to have taken beyond that.
data Ledger { seen_faulted: Int = 0, unseen_faulted: Int = 0, endings: Endings = Endings {} }

// - `suspected`: the most that each stage may have needed while nobody was looking.
// - `stranger`: the same, for a stage that no sample saw.
// - `stray_huge`: the size of all the huge pages so far that no reading accounts for.
// - `high_water`: the highest mark that any of the importer's processes has shown.
pub type Gaps {
  suspected: Map<Text, Int> = Map(),
  stranger: Int = 0,
  sightings: Map<ProcessId, Sighting> = Map(),
  last_snapshot: Snapshot = Map(),
  last_totals: Totals = Totals {},
  stray_huge: Int = 0,
  importer: Ledger = Ledger {},
  servers: Ledger = Ledger {},
  high_water: Amount = 0,
  sample_count: Int = 0,
}

// The samples are from before the importer began. What the servers did until then is no part of the
// trial.
pub fn Gaps.new(earlier: [Sample]) -> Gaps {
  var gaps = Gaps {}
  for sample in earlier { gaps.observe(sample, Map(), Map()) }
  Gaps { ..gaps, suspected: Map(), stranger: 0 }
}

// One process, at the two ends of a gap.
data Change { before: Reading, after: Reading }

fn Change.faulted(self) -> Int { @after.faulted - @before.faulted }

fn Change.growth(self) -> Int { max(@after.anonymous - @before.anonymous, 0) }

// What it gained beyond a page for each fault has to have come in huge pages.
fn Change.huge_growth(self) -> Int { max(@growth() - @faulted(), 0) }

// The most that it may have taken and given back, if any fault may have brought `huge_pages`.
fn Change.unseen_by_faults(self, huge_pages: Int) -> Int {
  if @faulted() == 0 { return 0 }
  for_files = max(@after.files - @before.files, 0) / samples.pages_per_read_fault
  max(@faulted() - @growth() - for_files, 0) + huge_pages
}

// The mark never falls, and a file can be unmapped at any time. So once a large one has been
// mapped, this says very little.
fn Change.unseen_by_high_water(self) -> Int {
  @after.high_water - min(@before.code, @after.code) - max(@before.anonymous, @after.anonymous)
}

fn Gaps.change_of(self, after: Reading) -> Change {
  earlier = @sightings.get(after.process)?.reading
  if earlier is some(before) and before.stage == after.stage { return Change { before, after } }

  // It's new, or it has become another program, whose faults are counted with the old one's.
  start = Reading { ..after, needed: 0, faulted: earlier?.faulted else 0 }
  Change {
    before: if after.is_fork {
      start
    } else {
      Reading { ..start, anonymous: 0, files: 0, code: 0 }
    },
    after,
  }
}

// `snapshot` has what each stage needed in this sample, and `peaks` the most so far.
pub fn Gaps.observe(edit self, sample: Sample, snapshot: Snapshot, peaks: Map<Text, Amount>) {
  changes = sample.readings.map(reading => @change_of(reading))
  huge_faulted = sample.totals.huge_faulted - @last_totals.huge_faulted
  stray_huge = @stray_huge + max(huge_faulted - changes.sum(change => change.huge_growth()), 0)
  @suspect_spikes(changes, stray_huge, snapshot)
  @suspect_endings(sample, changes, stray_huge - @stray_huge, peaks)
  @remember(sample, stray_huge, snapshot)
}

// A process can only have risen and fallen by as much as both of the kernel's records allow.
fn Gaps.suspect_spikes(edit self, changes: [Change], stray_huge: Int, snapshot: Snapshot) {
  var rises = Map<Text, Int>(), before = Map<Text, Int>()
  for change in changes {
    before.get_or_insert(change.after.stage, 0) += change.before.needed
    huge_pages = stray_huge - (@sightings.get(change.after.process)?.stray_huge else @stray_huge)
    rise = min(change.unseen_by_faults(huge_pages), change.unseen_by_high_water())
    if rise >= least_rise { rises.get_or_insert(change.after.stage, 0) += rise }
  }

  for stage, rise in rises {
    // The last sample may have skipped a process, and this one lacks any that has ended.
    earlier = max(before.get(stage) else 0, @last_snapshot.get(stage) else 0)
    @suspect(stage, max(earlier, snapshot.get(stage) else 0) + rise)
  }
}

// A program's high-water mark goes with it, so only its faults can show that it grew after its last
// sample, or lived between two.
fn Gaps.suspect_endings(
  edit self,
  sample: Sample,
  changes: [Change],
  huge_pages: Int,
  peaks: Map<Text, Amount>,
) {
  for change in changes {
    if @sightings.get(change.after.process)?.reading is some(earlier)
        and earlier.stage != change.after.stage {
      @suspect(earlier.stage, earlier.needed + change.unseen_by_faults(huge_pages))
    }
  }

  for is_server in [false, true] { @balance(is_server, sample, changes, huge_pages, peaks) }
}

// Brings one side's ledger up to date, and suspects the faults that it didn't have.
fn Gaps.balance(
  edit self,
  is_server: Bool,
  sample: Sample,
  all_changes: [Change],
  huge_pages: Int,
  peaks: Map<Text, Amount>,
) {
  changes = all_changes.filter(change => change.after.is_server == is_server)
  ended = @just_ended(sample, is_server)
  started = sample.totals.started - @last_totals.started
  ended_faulted = if is_server {
    sample.totals.servers_ended_faulted
  } else {
    sample.totals.ended_faulted
  }

  edit ledger = if is_server { @servers } else { @importer }
  ledger.seen_faulted += changes.sum(change => change.faulted())
  seen_of_ended = ledger.seen_faulted - changes.sum(change => change.after.faulted)
  faulted = ended_faulted - seen_of_ended - ledger.unseen_faulted
  ledger.endings.stages.extend(ended)
  ledger.endings.processes += ended.size + started
  ledger.endings.huge_pages += huge_pages
  ledger.endings.gaps += 1

  // The totals have left out a process. If its parent doesn't wait for children, they always will.
  if faulted < 0 and ledger.endings.gaps <= samples_remembered { return }

  ledger.unseen_faulted += faulted
  endings = replace(edit ledger.endings, Endings {})
  if faulted <= 0 { return }
  rise = max(faulted - overhead_per_process * endings.processes, 0) + endings.huge_pages

  // Nothing says whose faults they were, but most likely they were the largest stage's.
  if endings.stages.keys().max_by(stage => peaks.get(stage) else 0) is some(stage) {
    @suspect(stage, (peaks.get(stage) else 0) + rise)
  } else {
    @stranger = max(@stranger, rise)
  }
}

// Gives the stage of each of one side's processes that has just left the samples.
fn Gaps.just_ended(self, sample: Sample, is_server: Bool) -> List<Text> {
  running = Set.of(sample.readings.map(reading => reading.process))
  var stages = List<Text>()
  for process, sighting in @sightings {
    if running.has(process) or sighting.sample < @sample_count { continue }
    if sighting.reading is some(last) and last.is_server == is_server { stages.push(last.stage) }
  }

  stages
}

fn Gaps.suspect(edit self, stage: Str, amount: Int) {
  edit most = @suspected.get_or_insert(stage, 0)
  most = max(most, amount)
}

fn Gaps.remember(edit self, sample: Sample, stray_huge: Int, snapshot: Snapshot) {
  @sample_count += 1
  now = @sample_count
  @sightings.retain((_, sighting) => now - sighting.sample <= samples_remembered)
  for reading in sample.readings {
    @sightings[reading.process] = Sighting { reading, sample: now, stray_huge }
    if not reading.is_server { @high_water = max(@high_water, reading.high_water) }
  }

  for process in sample.skipped {
    unread = Sighting { reading: none, sample: now, stray_huge: @stray_huge }
    edit sighting = @sightings.get_or_insert(process, unread)
    sighting.sample = now
  }

  @stray_huge = stray_huge
  @last_snapshot = snapshot
  @last_totals = sample.totals
}

fn is_well_above(amount: Int, seen: Amount) -> Bool {
  claim result == (10 * amount > 11 * seen and amount > seen + (8 << 20))

  amount > seen + max(seen / 10, 8 * mib)
}

// `largest_process` is the importer's highest high-water mark, as the kernel reports it after the
// run. That process may have lived between two samples, or grown after its last.
pub fn Gaps.may_hide_a_peak(self, peaks: Map<Text, Amount>, largest_process: Int?) -> Bool {
  (largest_process is some(largest) and is_well_above(largest, @high_water))
    or is_well_above(@stranger, 0)
    or @suspected.any((stage, amount) => is_well_above(amount, peaks.get(stage) else 0))
}
