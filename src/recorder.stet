// Boils a stream of samples down to a Trial, in memory that doesn't grow with the trial's length.
import ./amounts { Amount, KnownSize }
import ./gaps { Gaps }
import ./samples { Sample, Totals }
import ./trials { Ending, Snapshot, Trial }

pub type Recorder {
  peaks: Map<Text, Amount> = Map(),
  fullest: Map<List<Text>, Snapshot> = Map(),
  gaps: Gaps,
}

// `start` is from before the importer began.
pub fn Recorder.new(start: Totals) -> Recorder { Recorder { gaps: Gaps.new(start) } }

// Takes in the processes that were running at one moment, and returns what they needed in all.
pub fn Recorder.observe(edit self, sample: Sample) -> Amount {
  var snapshot: Snapshot = Map()
  for reading in sample.readings {
    edit used = snapshot.get_or_insert(reading.stage, 0)
    used = amounts.total([used, reading.needed])
  }

  for stage, used in snapshot { @raise_peak(stage, used) }
  @gaps.observe(sample, snapshot, @peaks)

  total = trials.total_of(snapshot)
  stages = snapshot.keys().sorted()
  is_fullest = if @fullest.get(stages) is some(kept) { total > trials.total_of(kept) } else { true }
  if is_fullest and not snapshot.is_empty() { @fullest[stages] = snapshot }
  total
}

fn Recorder.raise_peak(edit self, stage: Str, used: Amount) {
  edit peak = @peaks.get_or_insert(stage, 0)
  peak = max(peak, used)
}

// Whether some stage may have needed much more than any sample showed.
pub fn Recorder.has_missed(self, largest_process: Int?) -> Bool {
  @gaps.may_hide_a_peak(@peaks, largest_process)
}

pub fn Recorder.finish(self, extract: Str, size: KnownSize, ending: Ending) -> Trial {
  Trial { extract, size, ending, peaks: @peaks, snapshots: @fullest.values() }
}
