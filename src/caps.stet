// The user's word that a stage never takes more than so much memory.
import ./amounts { Amount, KnownSize, off_the_scale }
import ./trials { Trial }

// `stage` is its name in the report.
pub data Cap { stage: Text, most: KnownSize }

// For a stage with no cap, it's the top of the scale, which cuts nothing off.
pub fn cap_of(stage: Str, all: [Cap]) -> Amount {
  all.first_where(cap => cap.stage == stage)?.most else off_the_scale
}

pub spec fn contradict_no_trial(all: [Cap], runs: [Trial]) -> Bool {
  every cap in all {
    every trial in runs { trial.peak_of(cap.stage) <= cap.most }
  }
}
