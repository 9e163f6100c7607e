// Puts the stages' predictions together into a range for the whole import.
import ./amounts { Amount, KnownSize, off_the_scale }
import ./curves { Range }
import ./evidence { Evidence }
import ./stages { Prediction, Unpredictable }
import ./trials { Snapshot, Trial }

// `stages` begins with the one that will dominate. `together` are those that set the range's top.
pub data Forecast {
  stages: List<Prediction>,
  range: Range,
  together: List<Text>,
  largest_trial: KnownSize,
}

pub type Refusal = too_few_sizes(Int) | nothing_seen | unpredictable(List<Unpredictable>)

pub fn make(all: [Trial], full_size: KnownSize) -> Forecast {
  claim if succeeds { evidence.has_four_sizes(all) }
  claim if succeeds {
    every trial in all {
      if trial.size <= full_size { trial.peak() <= result.range.low }
    }
  }

  sorted = Evidence.of(all) catch evidence.TooFewSizes(few) {
    fail Refusal.too_few_sizes(few.found)
  }

  predictions = predict_stages(all, sorted, full_size)
  ranges = Map.of(predictions, each => (each.stage, each.range))
  together = heaviest_group(all, ranges)

  // The range's type checks that the stages' tops add up to no less than what was measured.
  low = max(measured_floor(all, full_size), lowest_peak(sorted.held_back, ranges))
  range = Range { low, high: top_of(together, ranges) }
  largest_trial = sorted.held_back.map(trial => trial.size).max() else panic("a run is held back")
  Forecast { stages: predictions, range, together, largest_trial }
}

// A larger input is taken to need no less than a smaller one did, whether or not that one finished.
pub fn measured_floor(all: [Trial], full_size: KnownSize) -> Amount {
  claim every trial in all {
    if trial.size <= full_size { trial.peak() <= result }
  }

  var floor: Amount = 0
  for trial in all {
    if trial.size <= full_size { floor = max(floor, trial.peak()) }
  }

  floor
}

fn predict_stages(all: [Trial], sorted: Evidence, full_size: KnownSize) -> List<Prediction> {
  var predictions = List<Prediction>(), failures = List<Unpredictable>()
  for stage in Set.of(all.flat_map(trial => trial.peaks.keys())) {
    var prediction = stages.predict(sorted, stage, full_size) catch failure {
      failures.push(failure)
      continue
    }

    for trial in all {
      if trial.size <= full_size {
        prediction.range = prediction.range.at_least(trial.peak_of(stage))
      }
    }

    prediction.likely = max(prediction.likely, prediction.range.low)
    predictions.push(prediction)
  }

  if not failures.is_empty() { fail Refusal.unpredictable(failures) }
  if predictions.is_empty() { fail Refusal.nothing_seen }
  predictions.sorted_by(each => -each.likely)
}

fn range_of(stage: Str, ranges: Map<Text, Range>) -> Range {
  ranges.get(stage) else panic("every stage has a prediction")
}

// At worst, stages that overlap all peak at the same moment.
fn top_of(group: [Text], ranges: Map<Text, Range>) -> Amount {
  amounts.total(group.map(stage => range_of(stage, ranges).high))
}

// Overlapping isn't transitive, so a group is one stage or else one snapshot's stages. A trial that
// was stopped still shows what can overlap.
fn heaviest_group(all: [Trial], ranges: Map<Text, Range>) -> List<Text> {
  alone: List<List<Text>> = ranges.keys().map(stage => [stage])
  overlapping = all.flat_map(trial => trial.snapshots.map(snapshot => snapshot.keys()))
  groups = alone + overlapping
  groups.max_by(group => top_of(group, ranges)) else panic("there is a stage")
}

// At best, stages overlap only as much as they did in the largest runs. One that was at a third of
// its peak in some snapshot adds only a third of its low end there.
fn lowest_peak(largest: [Trial], ranges: Map<Text, Range>) -> Amount {
  var peak: Amount = ranges.values().map(range => range.low).max() else 0
  for trial in largest {
    for snapshot in trial.snapshots {
      shares = snapshot.map(
        (stage, used) => scaled(range_of(stage, ranges).low, used, trial.peak_of(stage))
      )
      peak = max(peak, amounts.total(shares))
    }
  }

  peak
}

fn scaled(amount: Amount, part: Amount, whole: Amount) -> Amount {
  require part <= whole

  if whole == 0 { 0 } else { Int(i128(amount) * part / whole) }
}

// `free` is what the import can count on, and `total` is what it could have if nothing else ran.
pub data Capacity { free: Amount, total: KnownSize } where free <= total

pub type Verdict = fits | too_big | undecided

pub fn verdict(range: Range, capacity: Capacity) -> Verdict {
  claim (result is :fits) == (range.high <= capacity.free)
  claim (result is :too_big) == (range.low > capacity.total)

  // Whatever the peak turns out to be in that range, nobody has been misled.
  claim every peak in range.low..=range.high {
    (if result is :fits { peak <= capacity.free and peak < off_the_scale })
      and (if result is :too_big { peak > capacity.total })
  }

  if range.high <= capacity.free { return :fits }
  if range.low > capacity.total { :too_big } else { :undecided }
}
