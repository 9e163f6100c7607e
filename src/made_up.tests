// Makes up trials for the tests. Sizes and peaks are in MiB.
import ./amounts { Amount, mib }
import ./samples { ProcessId, Reading }
import ./trials { Ending, Snapshot, Trial }

// Each inner list has the stages of one moment.
pub fn trial_with(size: Int, moments: [List<(Str, Int)>], ending: Ending = :finished) -> Trial {
  var peaks: Snapshot = Map(), snapshots = List<Snapshot>()
  for moment in moments {
    var snapshot: Snapshot = Map()
    for (stage, used) in moment {
      snapshot[stage] = used * mib
      peaks[stage] = max(peaks.get(stage) else 0, used * mib)
    }

    snapshots.push(snapshot)
  }

  Trial { extract: "{size}.pbf", size: size * mib, ending, peaks, snapshots }
}

// Its only stage is named "import".
pub fn trial_of(size: Int, peak: Int, ending: Ending = :finished) -> Trial {
  trial_with(size, [[("import", peak)]], ending)
}

// The same, for a size or a peak that isn't a whole number of MiB.
pub fn trial_in_bytes(size: Int, peak: Int) -> Trial {
  var peaks: Snapshot = Map()
  peaks["import"] = peak
  Trial { extract: "{size}.pbf", size, ending: :finished, peaks, snapshots: [peaks] }
}

// A process that has only ever grown, to `needed` bytes.
pub fn reading(pid: Int, stage: Str, needed: Amount) -> Reading {
  Reading {
    process: ProcessId { pid, start_time: 1 },
    stage,
    needed,
    anonymous: needed,
    files: 0,
    code: 0,
    high_water: needed,
    faulted: needed,
    is_fork: false,
  }
}

// Sizes that a community might try.
pub const sizes: List<Int> = [100, 200, 400, 800]
