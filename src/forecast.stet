// Puts the stages' predictions together into a range for the whole import.
import ./amounts { Amount, KnownSize, off_the_scale }
import ./caps { Cap, cap_of }
import ./curves { Range }
import ./evidence { Evidence, kept_from }
import ./overlaps
import ./stages { Prediction, Unpredictable }
import ./trials { Snapshot, Trial }

// `stages` begins with the one that will dominate, and `rivals` are the others that could.
// `together` are those that set the range's top.
pub data Forecast {
  stages: List<Prediction>,
  rivals: List<Text>,
  range: Range,
  together: List<Text>,
  largest_trial: KnownSize,
}

pub type Refusal = too_few_sizes(Int) | nothing_seen | unpredictable(List<Unpredictable>)

spec fn was_seen_together(group: [Text], all: [Trial]) -> Bool {
  any trial in all {
    any snapshot in trial.snapshots { snapshot.keys() == group }
  }
}

spec fn covers_every_stage(predictions: [Prediction], all: [Trial]) -> Bool {
  every trial in all {
    every stage in trial.peaks.keys() {
      any each in predictions { each.stage == stage }
    }
  }
}

spec fn is_earned(prediction: Prediction, sorted: Evidence, cap: Amount) -> Bool {
  cut = if prediction.is_capped { cap } else { off_the_scale }
  stages.is_from_training(prediction.curve, sorted, prediction.stage, cut)
    and stages.has_passed(prediction.curve, sorted, prediction.stage)
}

// It's what the stage's curves gave, raised to the most that the stage took in a smaller trial, and
// with room for what a lower bound saw it gain.
spec fn follows_curves(
  prediction: Prediction,
  sorted: Evidence,
  all: [Trial],
  full_size: KnownSize,
) -> Bool {
  floor = stage_floor(prediction.stage, all, full_size)
  stages.predict(sorted, prediction.stage, full_size) returns unraised
    and prediction.range.low == max(unraised.range.low, floor)
    and prediction.range.high
      == min(max(unraised.range.high, floor) + extra_room(unraised, all, full_size), off_the_scale)
    and prediction.likely == max(unraised.likely, floor)
    and identical(prediction.height, unraised.height)
    and identical(prediction.curve, unraised.curve)
}

// With no cap, the stage would have a range that's within this one.
spec fn stays_below(
  cap: Amount,
  stage: Str,
  sorted: Evidence,
  all: [Trial],
  full_size: KnownSize,
) -> Bool {
  stages.predict(sorted, stage, full_size) returns unraised
    and min(
      max(unraised.range.high, stage_floor(stage, all, full_size))
        + extra_room(unraised, all, full_size),
      off_the_scale,
    ) <= cap
}

// It runs from the most that the stage took in a smaller trial up to the cap, and is ranked by a
// curve that's cut off there.
spec fn follows_cap(
  prediction: Prediction,
  cap: Amount,
  sorted: Evidence,
  all: [Trial],
  full_size: KnownSize,
) -> Bool {
  floor = stage_floor(prediction.stage, all, full_size)
  stages.predict_capped(sorted, prediction.stage, full_size, cap) returns unraised
    and prediction.range.low == floor
    and prediction.range.high == cap
    and prediction.likely == max(unraised.likely, floor)
    and identical(prediction.height, unraised.height)
    and identical(prediction.curve, unraised.curve)
}

// A cap changes a stage's row exactly if the stage would otherwise be above it, or have no range.
spec fn follows_curves_or_cap(
  prediction: Prediction,
  cap: Amount,
  sorted: Evidence,
  all: [Trial],
  full_size: KnownSize,
) -> Bool {
  if prediction.is_capped {
    not stays_below(cap, prediction.stage, sorted, all, full_size)
      and follows_cap(prediction, cap, sorted, all, full_size)
  } else {
    prediction.range.high <= cap and follows_curves(prediction, sorted, all, full_size)
  }
}

// Neither end is above where the stage's curves and trials alone would put it.
spec fn is_not_raised(
  prediction: Prediction,
  sorted: Evidence,
  all: [Trial],
  full_size: KnownSize,
) -> Bool {
  if stages.predict(sorted, prediction.stage, full_size) returns unraised {
    floor = stage_floor(prediction.stage, all, full_size)
    prediction.range.low <= max(unraised.range.low, floor)
      and prediction.range.high
        <= max(unraised.range.high, floor) + extra_room(unraised, all, full_size)
  }
}

// A stage that had outgrown its curve when it was last seen isn't taken to have stopped there. The
// top is above that by as much again, for each time that the trial's size goes into the full one.
spec fn leaves_room_above_bounds(
  prediction: Prediction,
  all: [Trial],
  full_size: KnownSize,
) -> Bool {
  every trial in all {
    reached = trial.peak_of(prediction.stage)
    excess = reached - prediction.curve.at(trial.size)
    if trial.ending is not :finished and trial.size <= full_size {
      prediction.range.high >= min(reached + excess * full_size / trial.size, off_the_scale)
    }
  }
}

spec fn saw_a_stage(runs: [Trial]) -> Bool {
  any trial in runs { trial.peaks.size > 0 }
}

spec fn has_a_curve_for_each_stage(sorted: Evidence, all: [Trial], assumed: [Cap]) -> Bool {
  every trial in all {
    every stage in trial.peaks.keys() {
      stages.is_predictable(sorted, stage, cap_of(stage, assumed))
    }
  }
}

// The amount is no more than the low end of one stage, or of stages that were seen together.
spec fn adds_only_overlaps(amount: Amount, runs: [Trial], ranges: Map<Text, Range>) -> Bool {
  amount == 0
    or (any range in ranges.values() { amount == range.low })
    or (any trial in runs {
      any snapshot in trial.snapshots { amount <= bottom_of(snapshot, ranges) }
    })
}

spec fn bottom_of(snapshot: Snapshot, ranges: Map<Text, Range>) -> Int {
  snapshot.entry_list().sum(entry => ranges.get(entry.key)?.low else 0)
}

// Off the scale, every stage's `likely` is the same, so the curves themselves are compared.
spec fn outgrows(one: Prediction, other: Prediction) -> Bool {
  one.likely > other.likely or (one.likely == other.likely and one.height > other.height)
}

spec fn begins_with_dominant(predictions: [Prediction]) -> Bool {
  predictions.size > 0 and every each in predictions { not outgrows(each, predictions[0]) }
}

// Trials that are smaller than `from_size` have no say in the curves. But the memory that they took
// and the overlaps that they saw were real, so those still count.
pub fn make(
  all: [Trial],
  full_size: KnownSize,
  assumed: [Cap] = [],
  from_size: KnownSize = evidence.least_size,
) -> Forecast {
  proved require caps.contradict_no_trial(assumed, all)

  claim succeeds
    == (evidence.has_four_sizes(kept_from(from_size, all))
      and saw_a_stage(kept_from(from_size, all))
      and has_a_curve_for_each_stage(Evidence.of(all, from_size), all, assumed))
  claim if succeeds {
    every each in result.stages {
      follows_curves_or_cap(
        each,
        cap_of(each.stage, assumed),
        Evidence.of(all, from_size),
        all,
        full_size,
      )
    }
  }

  claim if succeeds {
    every _, range in ranges_of(result.stages) {
      range.low <= result.range.low and range.high <= result.range.high
    }
  }

  claim if succeeds {
    result.range.low == measured_floor(all, full_size)
      or adds_only_overlaps(result.range.low, all, ranges_of(result.stages))
  }

  claim if succeeds { begins_with_dominant(result.stages) }
  claim if succeeds {
    result.rivals
      == result.stages[1..]
        .filter(each => each.range.high >= result.stages[0].range.low)
        .map(each => each.stage)
  }

  claim if succeeds {
    result.together.size == 1 or was_seen_together(result.together, all)
  }

  claim if succeeds {
    result.range.high == top_of(result.together, ranges_of(result.stages))
  }

  claim if succeeds {
    every trial in all {
      every snapshot in trial.snapshots {
        top_of(snapshot.keys(), ranges_of(result.stages)) <= result.range.high
      }
    }
  }

  claim if succeeds { covers_every_stage(result.stages, all) }
  claim if succeeds {
    every each in result.stages {
      is_earned(each, Evidence.of(all, from_size), cap_of(each.stage, assumed))
    }
  }

  claim if succeeds {
    every trial in all {
      if trial.size <= full_size { trial.peak() <= result.range.low }
    }
  }

  claim if succeeds {
    every each in result.stages {
      each.is_capped or leaves_room_above_bounds(each, all, full_size)
    }
  }

  // A cap never raises a stage's range, or takes it below what a smaller trial saw.
  claim if succeeds {
    every each in result.stages {
      is_not_raised(each, Evidence.of(all, from_size), all, full_size)
    }
  }

  claim if succeeds {
    every each in result.stages {
      every trial in all {
        if trial.size <= full_size { trial.peak_of(each.stage) <= each.range.low }
      }
    }
  }

  sorted = Evidence.of(all, from_size) catch evidence.TooFewSizes(few) {
    fail Refusal.too_few_sizes(few.found)
  }

  kept = kept_from(from_size, all)
  if kept.all(trial => trial.peaks.is_empty()) { fail Refusal.nothing_seen }

  predictions = predict_stages(all, sorted, full_size, assumed)
  ranges = ranges_of(predictions)
  together = heaviest_group(all, ranges)

  // The range's type checks that the stages' tops add up to no less than what was measured.
  low = max(measured_floor(all, full_size), lowest_peak(sorted.held_back, kept, ranges, full_size))
  range = Range { low, high: top_of(together, ranges) }
  largest_trial = sorted.held_back.map(trial => trial.size).max() else panic("a run is held back")
  Forecast { stages: predictions, rivals: rivals_of(predictions), range, together, largest_trial }
}

fn rivals_of(predictions: [Prediction]) -> List<Text> {
  dominant = predictions[0]
  predictions[1..].filter(each => each.range.high >= dominant.range.low).map(each => each.stage)
}

// A larger input is taken to need no less than a smaller one did, whether or not that one finished.
pub fn measured_floor(all: [Trial], full_size: KnownSize) -> Amount {
  claim every trial in all {
    if trial.size <= full_size { trial.peak() <= result }
  }

  claim result == 0 or any trial in all { trial.size <= full_size and trial.peak() == result }

  var floor: Amount = 0
  for trial in all {
    if trial.size <= full_size { floor = max(floor, trial.peak()) }
  }

  floor
}

fn predict_stages(
  all: [Trial],
  sorted: Evidence,
  full_size: KnownSize,
  assumed: [Cap],
) -> List<Prediction> {
  proved require caps.contradict_no_trial(assumed, sorted.held_back)
  proved require caps.contradict_no_trial(assumed, sorted.lower_bounds)
  proved require saw_a_stage(all)

  claim if succeeds { covers_every_stage(result, all) }
  claim if succeeds { begins_with_dominant(result) }
  claim succeeds == has_a_curve_for_each_stage(sorted, all, assumed)
  claim if succeeds {
    every each in result {
      follows_curves_or_cap(each, cap_of(each.stage, assumed), sorted, all, full_size)
    }
  }

  claim if succeeds {
    every each in result { is_earned(each, sorted, cap_of(each.stage, assumed)) }
  }

  claim if succeeds {
    every each in result {
      each.is_capped or leaves_room_above_bounds(each, all, full_size)
    }
  }

  names = stage_names(all)
  var predictions = List<Prediction>(), failures = List<Unpredictable>()
  for at, stage in names {
    invariant if failures.is_empty() {
      predictions.size == at and every i in 0..at { predictions[i].stage == names[i] }
    }

    invariant failures.is_empty() == every i in 0..at {
      stages.is_predictable(sorted, names[i], cap_of(names[i], assumed))
    }

    prediction = predict_stage(
      stage,
      cap_of(stage, assumed),
      all,
      sorted,
      full_size,
    ) catch failure {
      failures.push(failure)
      continue
    }

    predictions.push(prediction)
  }

  if not failures.is_empty() { fail Refusal.unpredictable(failures) }
  predictions.sorted_by(each => (-each.likely, -each.height))
}

// The cap is tried last, since a curve that passes only when it's cut off could raise a range.
fn predict_stage(
  stage: Str,
  cap: Amount,
  all: [Trial],
  sorted: Evidence,
  full_size: KnownSize,
) -> Prediction {
  proved require stages.is_within(cap, sorted, stage)

  claim succeeds == stages.is_predictable(sorted, stage, cap)
  claim if succeeds { result.stage == stage and is_earned(result, sorted, cap) }
  claim if succeeds { follows_curves_or_cap(result, cap, sorted, all, full_size) }
  claim if succeeds {
    result.is_capped or leaves_room_above_bounds(result, all, full_size)
  }

  proof stages.cap_rules_out_no_stage(sorted, stage, cap)
  _ = {
    uncapped = raised_to_measured(stages.predict(sorted, stage, full_size), all, full_size)
    if uncapped.range.high <= cap { return uncapped }
  } catch Unpredictable { .. } {}

  capped = stages.predict_capped(sorted, stage, full_size, cap)
  floor = stage_floor(stage, all, full_size)
  Prediction { ..capped, range: Range { low: floor, high: cap }, likely: max(capped.likely, floor) }
}

fn stage_names(all: [Trial]) -> List<Text> {
  claim every trial in all {
    every stage in trial.peaks.keys() { result.has(stage) }
  }

  claim every stage in result {
    any trial in all { trial.peaks.keys().has(stage) }
  }

  Set.of(all.flat_map(trial => trial.peaks.keys())).keys()
}

fn stage_floor(stage: Str, all: [Trial], full_size: KnownSize) -> Amount {
  claim every trial in all {
    if trial.size <= full_size { trial.peak_of(stage) <= result }
  }

  claim result == 0
    or any trial in all { trial.size <= full_size and trial.peak_of(stage) == result }

  smaller = all.filter(trial => trial.size <= full_size)
  smaller.map(trial => trial.peak_of(stage)).max() else 0
}

// A lower bound can be a little above a curve without refuting it. Nobody saw where that growth
// ended, so it's taken to go on in proportion to the input.
fn extra_room(prediction: Prediction, all: [Trial], full_size: KnownSize) -> Amount {
  var room: Amount = 0
  for trial in all {
    if trial.is_exact() or trial.size > full_size { continue }
    excess = trial.peak_of(prediction.stage) - prediction.curve.at(trial.size)
    if excess > 0 {
      room = max(room, Int(min(i128(excess) * full_size / trial.size, off_the_scale)))
    }
  }

  room
}

fn raised_to_measured(prediction: Prediction, all: [Trial], full_size: KnownSize) -> Prediction {
  claim leaves_room_above_bounds(result, all, full_size)

  floor = stage_floor(prediction.stage, all, full_size)
  raised = prediction.range.at_least(floor)
  room = extra_room(prediction, all, full_size)
  Prediction {
    ..prediction,
    range: Range { ..raised, high: min(raised.high + room, off_the_scale) },
    likely: max(prediction.likely, floor),
  }
}

fn ranges_of(predictions: [Prediction]) -> Map<Text, Range> {
  claim every stage, range in result {
    any each in predictions { each.stage == stage and each.range == range }
  }

  claim every each in predictions { result.has(each.stage) }

  Map.of(predictions, each => (each.stage, each.range))
}

fn range_of(stage: Str, ranges: Map<Text, Range>) -> Range {
  ranges.get(stage) else panic("every stage has a prediction")
}

// At worst, stages that overlap all peak at the same moment.
fn top_of(group: [Text], ranges: Map<Text, Range>) -> Amount {
  claim result == min(group.sum(stage => ranges.get(stage)?.high else 0), off_the_scale)

  amounts.total(group.map(stage => range_of(stage, ranges).high))
}

// Overlapping isn't transitive, so a group is one stage or else one snapshot's stages. A trial that
// was stopped still shows what can overlap.
fn heaviest_group(all: [Trial], ranges: Map<Text, Range>) -> List<Text> {
  claim result.size == 1 or was_seen_together(result, all)
  claim every _, range in ranges { range.high <= top_of(result, ranges) }
  claim every trial in all {
    every snapshot in trial.snapshots { top_of(snapshot.keys(), ranges) <= top_of(result, ranges) }
  }

  alone: List<List<Text>> = ranges.keys().map(stage => [stage])
  overlapping = all.flat_map(trial => trial.snapshots.map(snapshot => snapshot.keys()))
  groups = alone + overlapping
  groups.max_by(group => top_of(group, ranges)) else panic("there is a stage")
}

// At best, stages overlap only as much as they did in the largest runs.
fn lowest_peak(
  largest: [Trial],
  kept: [Trial],
  ranges: Map<Text, Range>,
  full_size: KnownSize,
) -> Amount {
  claim every _, range in ranges { range.low <= result }
  claim adds_only_overlaps(result, largest, ranges)

  var peak: Amount = ranges.values().map(range => range.low).max() else 0
  for trial in largest {
    for snapshot in trial.snapshots {
      peak = max(peak, lowest_total(snapshot, trial, kept, ranges, full_size))
    }
  }

  peak
}

// A stage that was at a third of its peak in the snapshot adds at most a third of its low end. It
// adds more than it held there only as far as the trials show that amount itself to grow.
fn lowest_total(
  snapshot: Snapshot,
  trial: Trial,
  kept: [Trial],
  ranges: Map<Text, Range>,
  full_size: KnownSize,
) -> Amount {
  claim result <= bottom_of(snapshot, ranges)

  during = overlaps.trials_during(snapshot.keys(), kept)
  amounts.total(snapshot.entry_list().map(entry => {
    share = scaled(range_of(entry.key, ranges).low, entry.value, trial.peak_of(entry.key))
    min(share, max(entry.value, overlaps.least_held(entry.key, during, full_size)))
  }))
}

fn scaled(amount: Amount, part: Amount, whole: Amount) -> Amount {
  require part <= whole

  claim result <= amount

  if whole == 0 { 0 } else { Int(i128(amount) * part / whole) }
}

// `free` is what the import can count on, and `total` is what it could have if nothing else ran.
pub data Capacity { free: Amount, total: KnownSize } where free <= total

pub type Verdict = fits | too_big | undecided

pub fn verdict(range: Range, capacity: Capacity) -> Verdict {
  claim (result is :fits) == (range.high <= capacity.free)
  claim (result is :too_big) == (range.low > capacity.total)

  // Whatever the peak turns out to be in that range, nobody has been misled.
  claim every peak in range.low..=range.high {
    (if result is :fits { peak <= capacity.free and peak < off_the_scale })
      and (if result is :too_big { peak > capacity.total })
  }

  if range.high <= capacity.free { return :fits }
  if range.low > capacity.total { :too_big } else { :undecided }
}
