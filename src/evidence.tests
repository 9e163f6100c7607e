import ./made_up { trial_of }

fn finished(sizes: [Int]) -> List<Trial> { sizes.map(size => trial_of(size, 1)) }
fn extracts(some_trials: [Trial]) -> Text { some_trials.map(trial => trial.extract).join(" ") }

test "the largest size is held back, with any that are close to it" {
  evidence =
    Evidence.of(finished([800, 100, 700, 400, 200, 800]) + [trial_of(900, 1, :hit_ceiling)])
  expect extracts(evidence.training) == "100.pbf 400.pbf 200.pbf"
  expect extracts(evidence.held_back) == "800.pbf 700.pbf 800.pbf"
  expect extracts(evidence.lower_bounds) == "900.pbf"
}

test "repeats and near misses aren't distinct sizes" {
  expect Evidence.of([]) fails TooFewSizes { found: 0 }
  expect Evidence.of(finished([100, 100, 200, 400, 400])) fails TooFewSizes { found: 3 }
  expect Evidence.of(finished([100, 101, 102, 103])) fails TooFewSizes { found: 1 }
  expect Evidence.of(finished([65, 80, 100, 125])) fails TooFewSizes { found: 3 }
  expect Evidence.of(finished([64, 80, 100, 125])) succeeds
}

test "a lower bound isn't one of the sizes" {
  bound = trial_of(800, 1, each(:hit_ceiling, :missed_peak))
  expect Evidence.of(finished([100, 200, 400]) + [bound]) fails TooFewSizes { found: 3 }
}

test "a smaller trial is set aside however it ended, and isn't one of the sizes" {
  all = finished([800, 100, 400, 200]) + [trial_of(50, 1, each(trials.Ending.all))]
  evidence = Evidence.of(all, 100 << 20)
  expect extracts(evidence.training) == "100.pbf 400.pbf 200.pbf"
  expect extracts(evidence.set_aside) == "50.pbf" and evidence.lower_bounds.is_empty()
  expect Evidence.of(all, (100 << 20) + 1) fails TooFewSizes { found: 3 }
}
