// What one run of the importer showed. A stage is one program, however many processes run it.
import json { Json }
import ./amounts { Amount, KnownSize }

// - `finished`: it ran to its end.
// - `hit_ceiling`: it was stopped at the memory ceiling.
// - `missed_peak`: it ran to its end, but a peak may have fallen between two samples.
pub type Ending = finished | hit_ceiling | missed_peak

// The memory of each stage that was running at one moment.
pub type Snapshot = Map<Text, Amount>

// `snapshots` has the fullest moment of each set of stages that was seen running together.
pub data Trial {
  extract: Text,
  size: KnownSize,
  ending: Ending,
  peaks: Map<Text, Amount>,
  snapshots: List<Snapshot>,
} where is_within_peaks(snapshots, peaks), "a snapshot has a stage that is above its peak"

pub Trial is Json

fn is_within_peaks(snapshots: [Snapshot], peaks: Map<Text, Amount>) -> Bool {
  snapshots.all(snapshot => {
    snapshot.all((stage, used) => peaks.get(stage) is some(peak) and used <= peak)
  })
}

pub fn total_of(snapshot: Snapshot) -> Amount { amounts.total(snapshot.values()) }

// Whether the peaks are the real ones. Otherwise they are only lower bounds.
pub fn Trial.is_exact(self) -> Bool { @ending is :finished }

pub fn Trial.is_set_aside(self, from_size: KnownSize) -> Bool { @size < from_size }

// A stage that was never seen held nothing that a sample could find.
pub fn Trial.peak_of(self, stage: Str) -> Amount { @peaks.get(stage) else 0 }

// The most that the whole import is known to have held at once.
pub fn Trial.peak(self) -> Amount {
  claim every peak in @peaks.values() { peak <= result }
  claim every snapshot in @snapshots {
    min(snapshot.values().sum(), amounts.off_the_scale) <= result
  }

  // Stages are only added up within a snapshot.
  claim result == 0 or @peaks.values().has(result) or any snapshot in @snapshots {
    result == min(snapshot.values().sum(), amounts.off_the_scale)
  }

  max(@peaks.values().max() else 0, @snapshots.map(total_of).max() else 0)
}
