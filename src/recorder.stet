// Boils a stream of samples down to a Trial, in memory that doesn't grow with the trial's length.
import ./amounts { Amount, KnownSize, off_the_scale }
import ./gaps { Gaps }
import ./samples { Reading, Sample }
import ./trials { Ending, Snapshot, Trial }

pub type Recorder {
  peaks: Map<Text, Amount> = Map(),
  fullest: Map<List<Text>, Snapshot> = Map(),
  gaps: Gaps,
}
  claim every stages, kept in @fullest { kept.keys().sorted() == stages }

// The samples are from before the importer began, and raise no peak.
pub fn Recorder.new(earlier: [Sample]) -> Recorder { Recorder { gaps: Gaps.new(earlier) } }

spec fn use_of(stage: Str, readings: [Reading]) -> Int {
  readings.sum(reading => if reading.stage == stage { reading.needed } else { 0 })
}

// It has just the stages that were read, each with what its processes needed in all.
spec fn is_snapshot_of(snapshot: Snapshot, readings: [Reading]) -> Bool {
  (every reading in readings { snapshot.has(reading.stage) })
    and (every stage, used in snapshot {
      used == min(use_of(stage, readings), off_the_scale)
        and any reading in readings { reading.stage == stage }
    })
}

fn snapshot_of(readings: [Reading]) -> Snapshot {
  claim is_snapshot_of(result, readings)

  var snapshot: Snapshot = Map()
  for at, reading in readings {
    invariant is_snapshot_of(snapshot, readings[..at])
    invariant every stage: Text { snapshot.has(stage) or use_of(stage, readings[..at]) == 0 }

    edit used = snapshot.get_or_insert(reading.stage, 0)
    used = min(used + reading.needed, off_the_scale)
  }

  snapshot
}

// Takes in the processes that were running at one moment, and returns what they needed in all.
pub fn Recorder.observe(edit self, sample: Sample) -> Amount {
  spec now = snapshot_of(sample.readings)
  claim result == min(now.values().sum(), off_the_scale)

  // A peak is the most that some sample showed, whatever else the kernel has recorded.
  claim every stage: Text {
    (@peaks.get(stage) else 0) == max((old @peaks).get(stage) else 0, now.get(stage) else 0)
  }

  // Every moment that's kept really happened.
  claim every stages, kept in @fullest {
    identical(kept, now)
      or ((old @fullest).get(stages) is some(earlier) and identical(kept, earlier))
  }

  // No group of stages is left out or dropped.
  claim now.is_empty() or @fullest.has(now.keys().sorted())
  claim every stages, _ in old @fullest { @fullest.has(stages) }

  snapshot = snapshot_of(sample.readings)
  raise(edit @peaks, snapshot)
  @gaps.observe(sample, snapshot, @peaks)

  total = trials.total_of(snapshot)
  stages = snapshot.keys().sorted()
  is_fullest = if @fullest.get(stages) is some(kept) { total > trials.total_of(kept) } else { true }
  if is_fullest and not snapshot.is_empty() { @fullest[stages] = snapshot }
  total
}

fn raise(edit peaks: Map<Text, Amount>, snapshot: Snapshot) {
  claim every stage: Text {
    (peaks.get(stage) else 0) == max((old peaks).get(stage) else 0, snapshot.get(stage) else 0)
  }

  for stage, used in snapshot {
    edit peak = peaks.get_or_insert(stage, 0)
    peak = max(peak, used)
  }
}

// Whether some stage may have needed much more than any sample showed.
pub fn Recorder.has_missed(self, largest_process: Int?) -> Bool {
  @gaps.may_hide_a_peak(@peaks, largest_process)
}

pub fn Recorder.finish(self, extract: Str, size: KnownSize, ending: Ending) -> Trial {
  claim result.size == size and result.ending == ending and result.peaks == @peaks
  claim identical(result.snapshots, @fullest.values())

  Trial { extract, size, ending, peaks: @peaks, snapshots: @fullest.values() }
}
