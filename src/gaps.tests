import ./made_up { reading }
import ./recorder { Recorder }

// A process as the kernel accounts for it. The amounts are in MiB.
type Model { now: Reading, huge_faulted: Int = 0 }

fn Model.new(pid: Int, stage: Str) -> Model { Model { now: reading(pid, stage, 0) } }

fn Model.set(edit self, anonymous: Amount, files: Amount) {
  high_water = max(@now.high_water, anonymous + files)
  @now = Reading { ..@now, needed: anonymous, anonymous, files, high_water }
}

fn Model.allocate(edit self, amount: Int) {
  @now.faulted += amount * mib
  @set(@now.anonymous + amount * mib, @now.files)
}

fn Model.allocate_huge(edit self, amount: Int) {
  @now.faulted += amount * mib / 512
  @huge_faulted += amount * mib
  @set(@now.anonymous + amount * mib, @now.files)
}

fn Model.free(edit self, amount: Int) { @set(max(@now.anonymous - amount * mib, 0), @now.files) }

fn Model.map_file(edit self, amount: Int) {
  @now.faulted += amount * mib / 16
  @set(@now.anonymous, @now.files + amount * mib)
}

fn Model.unmap_files(edit self) { @set(@now.anonymous, 0) }

type Step = allocate(u8) | allocate_huge(u8) | free(u8) | map_file(u8) | unmap_files | sample | skip

// What was saved, and what really happened.
data Outcome { peak: Amount, is_lower_bound: Bool, true_peak: Amount }

fn Recorder.look_at(edit self, model: Model, is_seen: Bool = true) {
  var sample = Sample { readings: [], totals: Totals { huge_faulted: model.huge_faulted } }
  if is_seen { sample.readings.push(model.now) } else { sample.skipped.push(model.now.process) }
  _ = @observe(sample)
}

fn Model.follow(edit self, step: Step) {
  match step {
    :allocate(amount) => @allocate(amount)
    :allocate_huge(amount) => @allocate_huge(amount)
    :free(amount) => @free(amount)
    :map_file(amount) => @map_file(amount)
    :unmap_files => @unmap_files()
    :sample | :skip => {}
  }
}

// The process is sampled once more after its last step. If it has a `past`, it's a server that took
// those steps before the trial.
fn outcome_of(steps: [Step], past: [Step] = []) -> Outcome {
  var model = Model.new(2, "sort"), recorder = Recorder.new([]), true_peak: Amount = 0
  if not past.is_empty() {
    model.now.is_server = true
    for step in past { model.follow(step) }
    totals = Totals { huge_faulted: model.huge_faulted }
    recorder = Recorder.new([Sample { readings: [model.now], totals }])
    recorder.look_at(model)
    true_peak = model.now.needed
  }

  for step in steps {
    model.follow(step)
    if step is :sample | :skip { recorder.look_at(model, is_seen: step is :sample) }
    true_peak = max(true_peak, model.now.needed)
  }

  recorder.look_at(model)
  peak = recorder.finish("town.pbf", 100, :finished).peak()
  largest_process = if model.now.is_server { 0 } else { model.now.high_water }
  Outcome { peak, is_lower_bound: recorder.has_missed(largest_process), true_peak }
}

fn expect_exact(steps: [Step], peak: Int) {
  expect outcome_of(steps)
    == Outcome { peak: peak * mib, is_lower_bound: false, true_peak: peak * mib }
}

fn expect_lower_bound(steps: [Step], peak: Int) {
  outcome = outcome_of(steps)
  expect outcome.is_lower_bound and outcome.peak == peak * mib
}

test "a spike between two samples makes a lower bound, if it's over 10% and 8 MiB" {
  expect_lower_bound([:allocate(10), :sample, each(:allocate(9), :allocate_huge(9)), :free(9)], 10)
  expect_exact([:allocate(10), :sample, :allocate(8), :free(8), :sample, :allocate(8)], 18)
  expect not outcome_of([:allocate(10), :sample, :allocate(8), :free(8)]).is_lower_bound
  expect not outcome_of([:allocate(200), :sample, :allocate(20), :free(20)]).is_lower_bound
  expect_lower_bound([:allocate(200), :sample, :allocate(21), :free(21)], 200)
}

test "a spike doesn't matter if the stage is later seen to be as large" {
  expect_exact([:allocate(90), :free(90), :sample, :allocate(100)], 100)
}

test "a file that's mapped only between two samples isn't counted" {
  expect_exact([:allocate(50), :sample, :map_file(100), :unmap_files], 50)

  // This one takes as many faults as a real spike would.
  expect_lower_bound([:allocate(50), :sample, :map_file(250), :unmap_files], 50)
}

test "a file that was mapped and then unmapped isn't a spike, even after a skipped sample" {
  expect_exact([:allocate(10), :map_file(250), :sample, :unmap_files, :sample, :skip], 10)
}

test "a skipped sample doesn't hide a spike" {
  expect_lower_bound([:allocate(170), :sample, :allocate(18), :free(19), :skip], 170)
  expect_lower_bound([Step.allocate_huge(9)] + List.filled(each(1, 60), Step.skip) + [:free(9)], 0)
  expect_lower_bound([:sample, :allocate_huge(9), :skip, :free(9)], 0)
}

test "a mapped file doesn't hide a spike, before it or after it" {
  spike = each(Step.allocate(200), :allocate_huge(200))
  expect_lower_bound([:map_file(250), :sample, :unmap_files, spike, :free(200)], 0)
  expect_lower_bound([:map_file(250), :sample, :unmap_files, :sample, spike, :free(200)], 0)
  expect_lower_bound([:sample, spike, :free(200), :map_file(250)], 0)
  expect_lower_bound([:map_file(250), :sample, :unmap_files, spike, :free(200), :map_file(250)], 0)
}

test "memory that's used over and over isn't a spike, however large the program's code" {
  var recorder = Recorder.new([])
  busy = Reading {
    ..reading(2, "sort", 100 * mib),
    files: 50 * mib,
    code: 50 * mib,
    high_water: 150 * mib,
  }

  _ = recorder.observe(Sample { readings: [busy] })
  _ = recorder.observe(Sample { readings: [Reading { ..busy, faulted: 900 * mib }] })
  expect not recorder.has_missed(150 * mib)
}

test "workers that spike together are added" {
  var recorder = Recorder.new([])
  workers = [2, 3, 4].map(pid => reading(pid, "tiles", 20 * mib))
  _ = recorder.observe(Sample { readings: workers })
  after = workers.map(worker => Reading { ..worker, high_water: 25 * mib, faulted: 25 * mib })
  _ = recorder.observe(Sample { readings: after })
  expect recorder.has_missed(none)
}

test "the memory that a fork began with doesn't explain its faults" {
  var recorder = Recorder.new([])
  fork = Reading { ..reading(3, "tiles", 100 * mib), is_fork: true, faulted: 50 * mib }
  _ = recorder.observe(Sample { readings: [Reading { ..fork, high_water: 150 * mib }] })
  expect recorder.has_missed(none)
}

test "a new fork's share of its parent's memory isn't counted twice" {
  var recorder = Recorder.new([])
  parent = reading(2, "tiles", 100 * mib)
  _ = recorder.observe(Sample { readings: [parent] })
  half = Reading { ..parent, needed: 50 * mib, high_water: 105 * mib }
  fork = Reading {
    ..half,
    process: ProcessId { pid: 3, start_time: 1 },
    is_fork: true,
    faulted: mib,
  }

  _ = recorder.observe(Sample { readings: [half, fork] })
  expect not recorder.has_missed(none)
}

// `ended` is the MiB of faults of all the processes that have ended, and `started` counts them all.
fn sample_of(readings: [Reading], ended: Int, started: Int = 0, huge: Int = 0) -> Sample {
  Sample {
    readings,
    totals: Totals { ended_faulted: ended * mib, started, huge_faulted: huge * mib },
  }
}

// These follow a stage of 100 MiB that has ended, and that's the largest process of all.
fn is_missed_after_large_stage(later: [Sample]) -> Bool {
  var recorder = Recorder.new([])
  _ = recorder.observe(sample_of([reading(2, "nodes", 100 * mib)], ended: 0))
  _ = recorder.observe(sample_of([], ended: 100))
  for sample in later { _ = recorder.observe(sample) }
  recorder.has_missed(100 * mib)
}

test "a stage that grew after its last sample is missed, even if it isn't the largest" {
  seen = sample_of([reading(3, "ways", 56 * mib)], ended: 100)
  expect is_missed_after_large_stage([seen, sample_of([], ended: 190)])
  expect is_missed_after_large_stage([seen, sample_of([], ended: 157, huge: 34)])
  expect not is_missed_after_large_stage([seen, sample_of([], ended: 165)])
  expect is_missed_after_large_stage([seen, sample_of([], ended: 166)])
}

test "a stage that no sample saw is missed, but many small commands aren't" {
  expect is_missed_after_large_stage([sample_of([], ended: 190, started: 1)])
  expect not is_missed_after_large_stage([sample_of([], ended: 190, started: 200)])
}

test "a stage that grew and then became another program is missed" {
  seen = sample_of([reading(3, "ways", 56 * mib)], ended: 100)
  next = reading(3, "gzip", mib)
  expect is_missed_after_large_stage([
    seen,
    sample_of([Reading { ..next, faulted: 91 * mib }], ended: 100),
  ])
  expect not is_missed_after_large_stage([
    seen,
    sample_of([Reading { ..next, faulted: 57 * mib }], ended: 100),
  ])
}

test "a large stage's last faults aren't a small one's, even if they're reported late" {
  seen = sample_of([reading(3, "gzip", mib), reading(4, "ways", 900 * mib)], ended: 100)
  late = sample_of([], ended: each(100, 1051))
  expect not is_missed_after_large_stage([seen, late, sample_of([], ended: 1051)])
}

test "a small stage's last faults aren't put down to a large one that ended just before" {
  large = sample_of([reading(3, "ways", 900 * mib)], ended: 100)
  small = sample_of([reading(4, "gzip", 56 * mib)], ended: 1000)
  expect is_missed_after_large_stage([large, small, sample_of([], ended: 1090)])
}

test "faults that one sample leaves out aren't new in the next" {
  expect not is_missed_after_large_stage([sample_of([], ended: 0), sample_of([], ended: 100)])

  // These are of small commands that started before the sample that left them out.
  late = [sample_of([], ended: 0, started: 90), sample_of([], ended: 130, started: 90)]
  expect not is_missed_after_large_stage(late)
}

test "faults that are lost for good don't hide later ones" {
  var later: List<Sample> = [sample_of([reading(3, "ways", 900 * mib)], ended: 100)]
  later.grow_by(samples_remembered + 1, sample_of([], ended: 100))
  expect not is_missed_after_large_stage(later)
  expect is_missed_after_large_stage(later + [sample_of([], ended: 190)])
}

test "a process that was much larger than any sample counts as missed" {
  var recorder = Recorder.new([])
  _ = recorder.observe(Sample { readings: [reading(2, "sort", 200 * mib)] })
  expect not recorder.has_missed(220 * mib) and recorder.has_missed(221 * mib)
}

test "whatever a process does, its peak isn't overstated, and is close unless it's a lower bound" (
  steps: List<Step>,
  past: List<Step>,
) {
  outcome = outcome_of(steps, each([], past))
  expect outcome.peak <= outcome.true_peak
  expect outcome.is_lower_bound
    or outcome.true_peak <= outcome.peak + max(outcome.peak / 10, 8 * mib)
}

test "nothing that a server did before the trial makes a lower bound" (past: List<Step>, more: u8) {
  outcome = outcome_of([:sample, :allocate(more)], past)
  expect not outcome.is_lower_bound and outcome.peak == outcome.true_peak
}

test "a server's spike during the trial makes a lower bound, even below its old mark" {
  past: List<Step> = [:allocate(250), :free(200)]
  expect outcome_of([each(:allocate(20), :allocate_huge(20)), :free(20)], past).is_lower_bound
}

fn serving(pid: Int, stage: Str, needed: Int) -> Reading {
  Reading { ..reading(pid, stage, needed * mib), is_server: true }
}

// The faults of the importer's ended processes, and of the server's, are in MiB.
fn beside_server(readings: [Reading], ended: Int, servers_ended: Int) -> Sample {
  Sample {
    readings: [serving(7, "db", 100)] + readings,
    totals: Totals { ended_faulted: ended * mib, servers_ended_faulted: servers_ended * mib },
  }
}

// Before the trial, the server has a worker of 300 MiB, and ended ones took 5000 MiB of faults.
fn is_missed_beside_server(later: [Sample], largest_process: Int = 0) -> Bool {
  start = beside_server([serving(8, "worker", 300)], 0, 5000)
  var recorder = Recorder.new([start])
  for sample in [start] + later { _ = recorder.observe(sample) }
  recorder.has_missed(largest_process * mib)
}

test "a server's worker that ends is missed only if it grew after its last sample" {
  expect not is_missed_beside_server([beside_server([], 0, 5300)])
  expect is_missed_beside_server([beside_server([], 0, 5340)])
  expect is_missed_beside_server([beside_server([], 0, 5300), beside_server([], 0, 5320)])
}

test "a worker that ends as the trial is about to begin isn't missed" {
  left_out = beside_server([], 0, 5000)
  counted = beside_server([], 0, 5300)
  running = beside_server([serving(8, "worker", 300)], 0, 5000)
  var recorder = Recorder.new(each([left_out, counted], [running, left_out]))
  _ = recorder.observe(counted)
  expect not recorder.has_missed(none)
}

test "a server's size, or the faults that it loses, don't hide the importer's spike" {
  expect is_missed_beside_server([], largest_process: 90)
  expect is_missed_beside_server([beside_server([], 20, each(5000, 5300))])
}
