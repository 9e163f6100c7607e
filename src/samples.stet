// What one look at the importer's processes found.
import ./amounts { Amount }

// One process in one sample.
// - `needed`: its share of the memory that the kernel can't simply drop, in RAM or in swap.
// - `resident`: all of its pages in RAM, including those of files and those that it shares.
// - `high_water`: the kernel's record of the highest that `resident` has been.
pub data Reading { process: ProcessId, needed: Amount, resident: Amount, high_water: Amount }

// A pid can be reused, and a process can become another program, so it takes all three.
pub data ProcessId { pid: Int, start_time: Int, stage: Text }
