import error
import io
import system { FakeDisk }
import unix { FakeMachine }
import ./fake_proc { FakeProcess }
import ./sampled { described, root, sampler_above }

with Fs, Disk, FileInfo, FileControl = FakeDisk.new(),
  Process = unix.FakeProcess.new(),
  Machine = FakeMachine.new()

test "swap counts, shared memory counts once, and mapped files don't count" {
  var sampler = sampler_above([11])
  FakeProcess {
    pid: 11,
    program: "ways",
    private: 100,
    inherited: 40,
    files: 9000,
    swapped: 3,
  }.appear()

  expect described(edit sampler) == "ways=143"

  // The process that it shares those 40 KiB with adds nothing.
  FakeProcess { pid: root, program: "root", children: [11, 12] }.appear()
  FakeProcess { pid: 12, program: "ways", stack: 11, is_fork: true, inherited: 40 }.appear()
  expect described(edit sampler) == "ways=0 ways=143"
}

test "a process that hides its shares is counted by whole pages" {
  var sampler = sampler_above([11])
  FakeProcess {
    pid: 11,
    program: "ways",
    private: 100,
    inherited: 40,
    files: 9000,
    swapped: 3,
  }.appear()

  Fs.denied = ["/proc/11/task/11/smaps_rollup"]
  expect described(edit sampler) == "ways=143"
}

test "a reading has the faults of every thread, and a sample has the machine's huge pages" {
  var sampler = sampler_above([11])
  process = FakeProcess {
    pid: 11,
    program: "ways",
    private: 100,
    inherited: 40,
    files: 9,
    faults: 2,
  }

  process.appear()
  io.save("/proc/11/stat", FakeProcess { ..process, faults: 7 }.stat())
  io.save("/proc/vmstat", "pgfault 9\nthp_fault_alloc 3\nthp_fault_fallback 5\n")
  sample = sampler.sample(root)
  expect sample.totals.huge_faulted == 6 << 20
  reading = sample.readings[0]
  expect reading.faulted == 28 * kib and reading.anonymous == 140 * kib
  expect reading.files == 9 * kib and reading.code == 3 * kib and reading.high_water == 149 * kib
}

test "a process is read through another thread once its first has exited" {
  var sampler = sampler_above([11])
  first = FakeProcess { pid: 11, program: "ways" }
  first.appear()
  io.save("{first.folder()}/stat", first.stat(address_space: 0))
  expect described(edit sampler) == ""
  FakeProcess { ..first, thread: 12, private: 7 }.appear()
  expect described(edit sampler) == "ways=7"
}

test "a file that makes no sense isn't taken for an ended process" {
  var sampler = sampler_above([11])
  FakeProcess { pid: 11, program: "ways" }.appear()
  io.save("/proc/11/task/11/stat", "11 (ways) S")
  expect sampler.sample(root) fails Garbled { pid: 11 }
}

test "an impossible count of faults is an error" {
  var sampler = sampler_above([11])
  (faults, child_faults, huge) = each((1 << 53, 0, 0), (0, 1 << 53, 0), (0, 0, 1 << 43))
  FakeProcess { pid: 11, program: "ways", faults, child_faults }.appear()
  io.save("/proc/vmstat", "pgfault 9\nthp_fault_alloc {huge}\n")
  expect sampler.sample(root) fails error.Error { .. }
}
