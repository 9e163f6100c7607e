// Works out what may have happened in the gaps between samples. The kernel's records don't tell
// memory from mapped files, so this can make a trial a lower bound, but it never raises a peak.
import ./amounts { Amount, mib }
import ./samples { ProcessId, Reading }

// The most that the samples have shown of one process, and the number of the last that it was in.
data Highest { needed: Amount, resident: Amount, last_sample: Int }

// A sample can skip a process that's still running. If we forgot that one at once, a file that it
// had once mapped would look like a spike.
const samples_remembered = 50

// The kernel counts resident pages in batches, so a smaller gap than this may not be real.
const least_spike = mib

// `suspected` is the most that each stage may have needed while nobody was looking.
pub type Gaps {
  suspected: Map<Text, Amount> = Map(),
  running: Map<ProcessId, Highest> = Map(),
  high_water: Amount = 0,
  sample_count: Int = 0,
}

pub fn Gaps.new() -> Gaps { Gaps {} }

// A high-water mark above every sample means that the process rose and fell between two of them.
pub fn Gaps.observe(edit self, sample: [Reading]) {
  @sample_count += 1
  now = @sample_count
  @running.retain((_, highest) => now - highest.last_sample <= samples_remembered)
  for reading in sample {
    var highest = Highest { needed: reading.needed, resident: reading.resident, last_sample: now }
    if @running.get(reading.process) is some(earlier) {
      highest.needed = max(highest.needed, earlier.needed)
      highest.resident = max(highest.resident, earlier.resident)
    }

    spike = reading.high_water - highest.resident
    if spike >= least_spike {
      @suspect(reading.process.stage, amounts.total([highest.needed, spike]))
    }

    @running[reading.process] = highest
    @high_water = max(@high_water, reading.high_water)
  }
}

fn Gaps.suspect(edit self, stage: Str, amount: Amount) {
  edit most = @suspected.get_or_insert(stage, 0)
  most = max(most, amount)
}

fn is_well_above(amount: Int, seen: Amount) -> Bool {
  claim result == (10 * amount > 11 * seen and amount > seen + (8 << 20))

  amount > seen + max(seen / 10, 8 * mib)
}

// `largest_process` is the highest high-water mark, as the kernel reports it after the run. That
// process may have lived between two samples, or grown after its last.
pub fn Gaps.may_hide_a_peak(self, peaks: Map<Text, Amount>, largest_process: Int?) -> Bool {
  (largest_process is some(largest) and is_well_above(largest, @high_water))
    or @suspected.any((stage, amount) => is_well_above(amount, peaks.get(stage) else 0))
}
