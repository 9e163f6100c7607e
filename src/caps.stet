// The user's word that a stage never takes more than so much memory.
import system
import ./amounts { Amount, KnownSize, TypedSize, off_the_scale, show }
import ./trials { Trial }

// `stage` is its name in the report.
pub data Cap { stage: Text, most: KnownSize }

pub Cap is Shown {
  fn text(self) -> Text { "{@stage}={@most}" }
}

pub Cap is FromText {
  misfit = "must be a stage and a size above zero, such as postgres=4G"

  fn read(text: Str) -> Cap? {
    (stage, size) = text.cut_last('=')
    Cap { stage, most: (try TypedSize.read(try size)).bytes }
  }
}

// For a stage with no cap, it's the top of the scale, which cuts nothing off.
pub fn cap_of(stage: Str, all: [Cap]) -> Amount {
  claim if all.any(cap => cap.stage == stage) {
    any cap in all { cap.stage == stage and cap.most == result }
  } else {
    result == off_the_scale
  }

  all.first_where(cap => cap.stage == stage)?.most else off_the_scale
}

pub spec fn contradict_no_trial(all: [Cap], runs: [Trial]) -> Bool {
  every cap in all {
    every trial in runs { trial.peak_of(cap.stage) <= cap.most }
  }
}

pub type Problem = no_stage(Text) | twice(Text) | exceeded(stage: Text, Trial)

pub Problem is Shown {
  fn text(self) -> LogLine {
    match self {
      :no_stage(stage) => "there's no stage named {stage} to cap"
      :twice(stage) => "{stage} is capped twice"
      :exceeded(stage, trial) => "{stage} already took more than its cap: {system.unquoted_line(show(trial.peak_of(stage)))} for {trial.extract}"
    }
  }
}

// Every trial counts, whatever its size and however it ended.
pub fn check(all: [Cap], runs: [Trial]) {
  claim succeeds
    == (contradict_no_trial(all, runs) and every at, cap in all {
      (any trial in runs { trial.peaks.has(cap.stage) })
        and every earlier in all[..at] { earlier.stage != cap.stage }
    })

  for at, cap in all {
    if not runs.any(trial => trial.peaks.has(cap.stage)) { fail Problem.no_stage(cap.stage) }
    if all[..at].any(earlier => earlier.stage == cap.stage) { fail Problem.twice(cap.stage) }
    if runs.first_where(trial => trial.peak_of(cap.stage) > cap.most) is some(trial) {
      fail Problem.exceeded(cap.stage, trial)
    }
  }
}
