// What one look at the importer's and the servers' processes found.
import ./amounts { Amount }

// When a file or shared memory is read through a mapping, a fault brings in this many pages.
pub const pages_per_read_fault = 16

// One process in one sample.
// - `needed`: its share of the memory that the kernel can't simply drop, in RAM or in swap.
// - `anonymous`: its pages in RAM that belong to no file, with those that it shares in full.
// - `files`: the rest of its pages in RAM.
// - `code`: as much of `files` as may be its program and libraries, which stay mapped.
// - `high_water`: the kernel's record of the highest that `anonymous + files` has been.
// - `faulted`: a page for each minor fault that it has taken. It can't gain memory without one.
// - `is_fork`: it began with its parent's memory, and hasn't called exec since.
// - `is_server`: it's a watched server's, and not the importer's.
pub data Reading {
  process: ProcessId,
  stage: Text,
  needed: Amount,
  anonymous: Amount,
  files: Amount,
  code: Amount,
  high_water: Amount,
  faulted: Int,
  is_fork: Bool,
  is_server: Bool = false,
}

// A pid can be reused, so it takes both.
pub data ProcessId { pid: Int, start_time: Int }

// Running totals, which the kernel keeps whether or not we're looking.
// - `huge_faulted`: the size of the huge pages that faults have brought in, on the whole machine.
// - `started`: how many processes and threads have started, on the whole machine.
// - `ended_faulted`: the sum of `faulted` for the importer's processes that have ended, sampled or
//   not. It can leave out one that ends while the sample is taken, but never counts one twice.
// - `servers_ended_faulted`: the same for the servers', including those that ended before the
//   trial.
pub data Totals {
  huge_faulted: Int = 0,
  started: Int = 0,
  ended_faulted: Int = 0,
  servers_ended_faulted: Int = 0,
}

// `skipped` are the processes that were there, but couldn't be read.
pub data Sample {
  readings: List<Reading>,
  skipped: List<ProcessId> = [],
  totals: Totals = Totals {},
}
