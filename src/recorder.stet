// Boils a stream of samples down to a Trial, in memory that doesn't grow with the trial's length.
import ./amounts { Amount, KnownSize, mib }
import ./trials { Ending, Snapshot, Trial }

// One process in one sample.
// - `needed`: its share of the memory that the kernel can't simply drop, in RAM or in swap.
// - `resident`: all of its pages in RAM, including those of files and those that it shares.
// - `high_water`: the kernel's record of the highest that `resident` has been.
pub data Reading { process: ProcessId, needed: Amount, resident: Amount, high_water: Amount }

// A pid can be reused, and a process can become another program, so it takes all three.
pub data ProcessId { pid: Int, start_time: Int, stage: Text }

// The most that the samples have shown of one process, and the number of the last that it was in.
data Highest { needed: Amount, resident: Amount, last_sample: Int }

// A sample can skip a process that's still running. If we forgot that one at once, a file that it
// had once mapped would look like a spike.
const samples_remembered = 50

// The kernel counts resident pages in batches, so a smaller gap than this may not be real.
const least_spike = mib

pub type Recorder {
  peaks: Map<Text, Amount> = Map(),
  fullest: Map<List<Text>, Snapshot> = Map(),
  running: Map<ProcessId, Highest> = Map(),
  high_water: Amount = 0,
  sample_count: Int = 0,
}

pub fn Recorder.new() -> Recorder { Recorder {} }

// Takes in the processes that were running at one moment, and returns what they needed in all.
pub fn Recorder.observe(edit self, sample: [Reading]) -> Amount {
  var snapshot: Snapshot = Map()
  for reading in sample {
    edit used = snapshot.get_or_insert(reading.process.stage, 0)
    used = amounts.total([used, reading.needed])
  }

  for stage, used in snapshot { @raise_peak(stage, used) }
  @look_for_spikes(sample)

  total = trials.total_of(snapshot)
  stages = snapshot.keys().sorted()
  is_fullest = if @fullest.get(stages) is some(kept) { total > trials.total_of(kept) } else { true }
  if is_fullest and not snapshot.is_empty() { @fullest[stages] = snapshot }
  total
}

fn Recorder.raise_peak(edit self, stage: Str, used: Amount) {
  edit peak = @peaks.get_or_insert(stage, 0)
  peak = max(peak, used)
}

// A high-water mark above every sample means that the process rose and fell between two of them.
// That raises its stage's peak, but no snapshot, since nobody saw what else was running.
fn Recorder.look_for_spikes(edit self, sample: [Reading]) {
  @sample_count += 1
  now = @sample_count
  @running.retain((_, highest) => now - highest.last_sample <= samples_remembered)
  for reading in sample {
    var highest = Highest { needed: reading.needed, resident: reading.resident, last_sample: now }
    if @running.get(reading.process) is some(earlier) {
      highest.needed = max(highest.needed, earlier.needed)
      highest.resident = max(highest.resident, earlier.resident)
    }

    spike = reading.high_water - highest.resident
    if spike >= least_spike {
      @raise_peak(reading.process.stage, amounts.total([highest.needed, spike]))
    }

    @running[reading.process] = highest
    @high_water = max(@high_water, reading.high_water)
  }
}

// Whether the largest process, as the kernel reports it after the run, got past the samples. It may
// have lived between two of them, or grown after its last.
pub fn Recorder.has_missed(self, largest_process: Int) -> Bool {
  largest_process > @high_water + max(@high_water / 10, 8 * mib)
}

pub fn Recorder.finish(self, extract: Str, size: KnownSize, ending: Ending) -> Trial {
  Trial { extract, size, ending, peaks: @peaks, snapshots: @fullest.values() }
}
