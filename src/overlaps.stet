// Predicts what a stage holds while it overlaps others, which may grow more slowly than its peak.
import ./amounts { Amount, KnownSize }
import ./evidence { Evidence }
import ./stages
import ./trials { Snapshot, Trial }

// Each finished trial that saw these stages together, cut down to the fullest moment that it did.
pub fn trials_during(together: [Text], all: [Trial]) -> List<Trial> {
  all.filter_map(trial => {
    if not trial.is_exact() { return none }
    moments = trial.snapshots.filter(snapshot => together.all(stage => snapshot.has(stage)))
    Trial { ..trial, peaks: try moments.max_by(trials.total_of), snapshots: [] }
  })
}

// The bottom of the stage's range, by those moments alone. If they give none, it may hold nothing.
pub fn least_held(stage: Str, during: [Trial], full_size: KnownSize) -> Amount {
  stages.predict(Evidence.of(during), stage, full_size).range.low catch _ { 0 }
}
