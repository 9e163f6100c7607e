import ./made_up { reading }
import ./recorder { Recorder }

// A process as the kernel accounts for it. The amounts are in MiB.
type Model { now: Reading, huge_faulted: Int = 0 }

fn Model.new(pid: Int, stage: Str) -> Model { Model { now: reading(pid, stage, 0) } }

fn Model.set(edit self, anonymous: Amount, files: Amount) {
  high_water = max(@now.high_water, anonymous + files)
  @now = Reading { ..@now, needed: anonymous, anonymous, files, high_water }
}

fn Model.allocate(edit self, amount: Int) {
  @now.faulted += amount * mib
  @set(@now.anonymous + amount * mib, @now.files)
}

fn Model.allocate_huge(edit self, amount: Int) {
  @now.faulted += amount * mib / 512
  @huge_faulted += amount * mib
  @set(@now.anonymous + amount * mib, @now.files)
}

fn Model.free(edit self, amount: Int) { @set(max(@now.anonymous - amount * mib, 0), @now.files) }

fn Model.map_file(edit self, amount: Int) {
  @now.faulted += amount * mib / 16
  @set(@now.anonymous, @now.files + amount * mib)
}

fn Model.unmap_files(edit self) { @set(@now.anonymous, 0) }

type Step = allocate(u8) | allocate_huge(u8) | free(u8) | map_file(u8) | unmap_files | sample | skip

// What was saved, and what really happened.
data Outcome { peak: Amount, is_lower_bound: Bool, true_peak: Amount }

fn Recorder.look_at(edit self, model: Model, is_seen: Bool = true) {
  var sample = Sample { readings: [], totals: Totals { huge_faulted: model.huge_faulted } }
  if is_seen { sample.readings.push(model.now) } else { sample.skipped.push(model.now.process) }
  _ = @observe(sample)
}

// The process is sampled once more after its last step.
fn outcome_of(steps: [Step]) -> Outcome {
  var model = Model.new(2, "sort"), recorder = Recorder.new(Totals {}), true_peak: Amount = 0
  for step in steps {
    match step {
      :allocate(amount) => model.allocate(amount)
      :allocate_huge(amount) => model.allocate_huge(amount)
      :free(amount) => model.free(amount)
      :map_file(amount) => model.map_file(amount)
      :unmap_files => model.unmap_files()
      :sample => recorder.look_at(model)
      :skip => recorder.look_at(model, is_seen: false)
    }

    true_peak = max(true_peak, model.now.needed)
  }

  recorder.look_at(model)
  peak = recorder.finish("town.pbf", 100, :finished).peak()
  Outcome { peak, is_lower_bound: recorder.has_missed(model.now.high_water), true_peak }
}

fn expect_exact(steps: [Step], peak: Int) {
  expect outcome_of(steps)
    == Outcome { peak: peak * mib, is_lower_bound: false, true_peak: peak * mib }
}

fn expect_lower_bound(steps: [Step], peak: Int) {
  outcome = outcome_of(steps)
  expect outcome.is_lower_bound and outcome.peak == peak * mib
}

test "a spike between two samples makes a lower bound, if it's over 10% and 8 MiB" {
  expect_lower_bound([:allocate(10), :sample, each(:allocate(9), :allocate_huge(9)), :free(9)], 10)
  expect_exact([:allocate(10), :sample, :allocate(8), :free(8), :sample, :allocate(8)], 18)
  expect not outcome_of([:allocate(10), :sample, :allocate(8), :free(8)]).is_lower_bound
  expect not outcome_of([:allocate(200), :sample, :allocate(20), :free(20)]).is_lower_bound
  expect_lower_bound([:allocate(200), :sample, :allocate(21), :free(21)], 200)
}

test "a spike doesn't matter if the stage is later seen to be as large" {
  expect_exact([:allocate(90), :free(90), :sample, :allocate(100)], 100)
}

test "a file that's mapped only between two samples isn't counted" {
  expect_exact([:allocate(50), :sample, :map_file(100), :unmap_files], 50)

  // This one takes as many faults as a real spike would.
  expect_lower_bound([:allocate(50), :sample, :map_file(250), :unmap_files], 50)
}

test "a file that was mapped and then unmapped isn't a spike, even after a skipped sample" {
  expect_exact([:allocate(10), :map_file(250), :sample, :unmap_files, :sample, :skip], 10)
}

test "a skipped sample doesn't hide a spike" {
  expect_lower_bound([:allocate(170), :sample, :allocate(18), :free(19), :skip], 170)
  expect_lower_bound([Step.allocate_huge(9)] + List.filled(each(1, 60), Step.skip) + [:free(9)], 0)
  expect_lower_bound([:sample, :allocate_huge(9), :skip, :free(9)], 0)
}

test "a mapped file doesn't hide a spike, before it or after it" {
  spike = each(Step.allocate(200), :allocate_huge(200))
  expect_lower_bound([:map_file(250), :sample, :unmap_files, spike, :free(200)], 0)
  expect_lower_bound([:map_file(250), :sample, :unmap_files, :sample, spike, :free(200)], 0)
  expect_lower_bound([:sample, spike, :free(200), :map_file(250)], 0)
  expect_lower_bound([:map_file(250), :sample, :unmap_files, spike, :free(200), :map_file(250)], 0)
}

test "memory that's used over and over isn't a spike, however large the program's code" {
  var recorder = Recorder.new(Totals {})
  busy = Reading {
    ..reading(2, "sort", 100 * mib),
    files: 50 * mib,
    code: 50 * mib,
    high_water: 150 * mib,
  }

  _ = recorder.observe(Sample { readings: [busy] })
  _ = recorder.observe(Sample { readings: [Reading { ..busy, faulted: 900 * mib }] })
  expect not recorder.has_missed(150 * mib)
}

test "workers that spike together are added" {
  var recorder = Recorder.new(Totals {})
  workers = [2, 3, 4].map(pid => reading(pid, "tiles", 20 * mib))
  _ = recorder.observe(Sample { readings: workers })
  after = workers.map(worker => Reading { ..worker, high_water: 25 * mib, faulted: 25 * mib })
  _ = recorder.observe(Sample { readings: after })
  expect recorder.has_missed(none)
}

test "the memory that a fork began with doesn't explain its faults" {
  var recorder = Recorder.new(Totals {})
  fork = Reading { ..reading(3, "tiles", 100 * mib), is_fork: true, faulted: 50 * mib }
  _ = recorder.observe(Sample { readings: [Reading { ..fork, high_water: 150 * mib }] })
  expect recorder.has_missed(none)
}

test "a new fork's share of its parent's memory isn't counted twice" {
  var recorder = Recorder.new(Totals {})
  parent = reading(2, "tiles", 100 * mib)
  _ = recorder.observe(Sample { readings: [parent] })
  half = Reading { ..parent, needed: 50 * mib, high_water: 105 * mib }
  fork = Reading {
    ..half,
    process: ProcessId { pid: 3, start_time: 1 },
    is_fork: true,
    faulted: mib,
  }

  _ = recorder.observe(Sample { readings: [half, fork] })
  expect not recorder.has_missed(none)
}

// `ended` is the MiB of faults of all the processes that have ended, and `started` counts them all.
fn sample_of(readings: [Reading], ended: Int, started: Int = 0, huge: Int = 0) -> Sample {
  Sample {
    readings,
    totals: Totals { ended_faulted: ended * mib, started, huge_faulted: huge * mib },
  }
}

// These follow a stage of 100 MiB that has ended, and that's the largest process of all.
fn is_missed_after_large_stage(later: [Sample]) -> Bool {
  var recorder = Recorder.new(Totals {})
  _ = recorder.observe(sample_of([reading(2, "nodes", 100 * mib)], ended: 0))
  _ = recorder.observe(sample_of([], ended: 100))
  for sample in later { _ = recorder.observe(sample) }
  recorder.has_missed(100 * mib)
}

test "a stage that grew after its last sample is missed, even if it isn't the largest" {
  seen = sample_of([reading(3, "ways", 56 * mib)], ended: 100)
  expect is_missed_after_large_stage([seen, sample_of([], ended: 190)])
  expect is_missed_after_large_stage([seen, sample_of([], ended: 157, huge: 34)])
  expect not is_missed_after_large_stage([seen, sample_of([], ended: 165)])
  expect is_missed_after_large_stage([seen, sample_of([], ended: 166)])
}

test "so is one that no sample saw, but not many small commands" {
  expect is_missed_after_large_stage([sample_of([], ended: 190, started: 1)])
  expect not is_missed_after_large_stage([sample_of([], ended: 190, started: 200)])
}

test "so is one that grew and then became another program" {
  seen = sample_of([reading(3, "ways", 56 * mib)], ended: 100)
  next = reading(3, "gzip", mib)
  expect is_missed_after_large_stage([
    seen,
    sample_of([Reading { ..next, faulted: 91 * mib }], ended: 100),
  ])
  expect not is_missed_after_large_stage([
    seen,
    sample_of([Reading { ..next, faulted: 57 * mib }], ended: 100),
  ])
}

test "a large stage's last faults aren't a small one's, even if they're reported late" {
  seen = sample_of([reading(3, "gzip", mib), reading(4, "ways", 900 * mib)], ended: 100)
  late = sample_of([], ended: each(100, 1051))
  expect not is_missed_after_large_stage([seen, late, sample_of([], ended: 1051)])
}

test "nor are a small stage's those of a large one that ended just before" {
  large = sample_of([reading(3, "ways", 900 * mib)], ended: 100)
  small = sample_of([reading(4, "gzip", 56 * mib)], ended: 1000)
  expect is_missed_after_large_stage([large, small, sample_of([], ended: 1090)])
}

test "faults that one sample leaves out aren't new in the next" {
  expect not is_missed_after_large_stage([sample_of([], ended: 0), sample_of([], ended: 100)])

  // These are of small commands that started before the sample that left them out.
  late = [sample_of([], ended: 0, started: 90), sample_of([], ended: 130, started: 90)]
  expect not is_missed_after_large_stage(late)
}

test "faults that are lost for good don't hide later ones" {
  var later: List<Sample> = [sample_of([reading(3, "ways", 900 * mib)], ended: 100)]
  later.grow_by(samples_remembered + 1, sample_of([], ended: 100))
  expect not is_missed_after_large_stage(later)
  expect is_missed_after_large_stage(later + [sample_of([], ended: 190)])
}

test "a process that was much larger than any sample counts as missed" {
  var recorder = Recorder.new(Totals {})
  _ = recorder.observe(Sample { readings: [reading(2, "sort", 200 * mib)] })
  expect not recorder.has_missed(220 * mib) and recorder.has_missed(221 * mib)
}

test "whatever a process does, its peak isn't overstated, and is close unless it's a lower bound" (
  steps: List<Step>,
) {
  outcome = outcome_of(steps)
  expect outcome.peak <= outcome.true_peak
  expect outcome.is_lower_bound
    or outcome.true_peak <= outcome.peak + max(outcome.peak / 10, 8 * mib)
}
