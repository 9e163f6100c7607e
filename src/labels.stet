// Shortens the paths that stages are saved under.
import ./spelling { file_name }
import ./trials { Snapshot, Trial }

// A stage goes by its file's name, so that it's the same stage in every trial even if it was moved,
// or is built in a temporary folder. But if some trial ran two files of that name, each keeps its
// path.
pub fn shortened(all: [Trial]) -> List<Trial> {
  claim result.size == all.size
  claim every i, trial in all {
    result[i].size == trial.size and result[i].ending == trial.ending
  }

  clashing = Set.of(all.flat_map(clashes_in))
  all.map(trial => Trial {
    ..trial,
    peaks: relabeled(trial.peaks, clashing),
    snapshots: trial.snapshots.map(snapshot => relabeled(snapshot, clashing)),
  })
}

fn clashes_in(trial: Trial) -> List<Text> {
  var counts = Map<Text, Int>()
  for stage, _ in trial.peaks { counts.increment(file_name(stage)) }
  counts.keys().filter(name => counts[name] > 1)
}

fn relabeled(snapshot: Snapshot, clashing: Set<Text>) -> Snapshot {
  var short: Snapshot = Map()
  for stage, used in snapshot {
    short[if clashing.has(file_name(stage)) { stage } else { file_name(stage) }] = used
  }

  short
}
