// Sorts the trials by what each may be used for.
import ./amounts { KnownSize }
import ./trials { Trial }

// A curve has up to three parameters, and one more size is held back to test it.
pub const sizes_needed = 4

// No extract is smaller, so a forecast from this size sets nothing aside.
pub const least_size = 1
claim every size: KnownSize { least_size <= size }

// Curves are fitted to `training` and tested on `held_back`. They only have to reach
// `lower_bounds`, and may be anywhere at `set_aside`.
pub type Evidence {
  pub readonly training: List<Trial>,
  pub readonly held_back: List<Trial>,
  pub readonly lower_bounds: List<Trial>,
  pub readonly set_aside: List<Trial>,
}
  claim @training.size > 0 and @held_back.size > 0
  // A trial that was cut short is never taken for a measurement.
  claim every trial in @training { trial.ending is :finished }
  claim every trial in @held_back { trial.ending is :finished }
  // Nor is a measurement let off as a mere bound.
  claim every trial in @lower_bounds { trial.ending is not :finished }
  // No run that tests a curve was used to fit it.
  claim every fitted in @training {
    every held in @held_back { fitted.size < held.size }
  }

pub data TooFewSizes { found: Int }

// The trials that aren't set aside.
pub fn kept_from(from_size: KnownSize, all: [Trial]) -> List<Trial> {
  claim identical(result, all.filter(trial => trial.size >= from_size))

  all.filter(trial => not trial.is_set_aside(from_size))
}

// Nearly equal extracts say nothing about growth, and any curve would pass a test on them.
fn is_clearly_below(smaller: KnownSize, larger: KnownSize) -> Bool { 5 * smaller <= 4 * larger }

// It's one of the sizes, or not clearly below one.
spec fn is_covered(size: Int, sizes: [KnownSize]) -> Bool {
  any kept in sizes { size <= kept and 4 * kept < 5 * size }
}

// Returns as many sizes as it can that are clearly apart, beginning with the largest.
fn distinct_sizes(all: [Trial]) -> List<KnownSize> {
  claim every i in 1..result.size { 5 * result[i] <= 4 * result[i - 1] }
  claim every size in result { size <= result[0] }
  claim every size in result {
    any trial in all { trial.ending is :finished and trial.size == size }
  }

  claim every trial in all {
    if trial.ending is :finished { is_covered(trial.size, result) }
  }

  claim if result.size >= 4 { has_four_sizes(all) }

  var sizes = List<KnownSize>()
  by_size = all.sorted_by(trial => trial.size)
  for at, trial in reverse by_size {
    invariant every size in sizes {
      every i in 0..at { by_size[i].size <= size }
    }

    is_distinct = if sizes.last() is some(last) { is_clearly_below(trial.size, last) } else { true }
    if trial.is_exact() and is_distinct { sizes.push(trial.size) }
  }

  sizes
}

// Four trials ran to their end, and each was at least a quarter larger than the one before.
pub spec fn has_four_sizes(all: [Trial]) -> Bool {
  any a in all {
    any b in all {
      any c in all {
        any d in all {
          a.ending is :finished
            and b.ending is :finished
            and c.ending is :finished
            and d.ending is :finished
            and 5 * a.size <= 4 * b.size
            and 5 * b.size <= 4 * c.size
            and 5 * c.size <= 4 * d.size
        }
      }
    }
  }
}

spec fn has_three_sizes(runs: [Trial]) -> Bool {
  any a in runs {
    any b in runs {
      any c in runs { 5 * a.size <= 4 * b.size and 5 * b.size <= 4 * c.size }
    }
  }
}

// No trial that finished was a quarter larger than this one.
spec fn is_among_largest(trial: Trial, all: [Trial]) -> Bool {
  every other in all {
    if other.ending is :finished { 4 * other.size < 5 * trial.size }
  }
}

// The largest size is the one that's held back, since a forecast also has to reach upward.
pub fn Evidence.of(all: [Trial], from_size: KnownSize = least_size) -> Evidence {
  claim succeeds == has_four_sizes(kept_from(from_size, all))

  // Each trial is put to exactly one use, and none is made up.
  claim if succeeds {
    is_permutation(
      result.training + result.held_back + result.lower_bounds,
      kept_from(from_size, all),
    )
  }

  claim if succeeds {
    identical(result.set_aside, all.filter(trial => trial.size < from_size))
  }

  // No curve is fitted to a trial that's set aside, or tested on one.
  claim if succeeds {
    every trial in result.training + result.held_back + result.lower_bounds {
      trial.size >= from_size
    }
  }

  claim if succeeds {
    every trial in result.held_back { is_among_largest(trial, kept_from(from_size, all)) }
  }

  claim if succeeds {
    every trial in result.training { not is_among_largest(trial, kept_from(from_size, all)) }
  }

  // That leaves three distinct sizes to fit a curve to.
  claim if succeeds { has_three_sizes(result.training) }
  claim if succeeds {
    every trial in kept_from(from_size, all) {
      if trial.ending is not :finished { result.lower_bounds.has(trial) }
    }
  }

  kept = kept_from(from_size, all)
  sizes = distinct_sizes(kept)
  if sizes.size < sizes_needed { fail TooFewSizes { found: sizes.size } }

  largest = sizes[0]
  prove every trial in kept {
    if trial.ending is :finished { trial.size <= largest }
  }

  Evidence {
    training: kept.filter(trial => trial.is_exact() and is_clearly_below(trial.size, largest)),
    held_back: kept.filter(trial => trial.is_exact() and not is_clearly_below(trial.size, largest)),
    lower_bounds: kept.filter(trial => not trial.is_exact()),
    set_aside: all.filter(trial => trial.is_set_aside(from_size)),
  }
}
