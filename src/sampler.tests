import io
import system { FakeDisk }
import unix { FakeMachine, ProcessInfo }
import ./fake_proc { FakeProcess }
import ./sampled { described, root, sampler_above }

with Fs, Disk, FileInfo, FileControl = FakeDisk.new(),
  Process = unix.FakeProcess.new(),
  Machine = FakeMachine.new()

test "a fork counts once it sleeps or works, and a vfork never does" {
  var sampler = sampler_above([11])
  FakeProcess { pid: 11, program: "tiles", private: 100, children: [12] }.appear()
  fork = FakeProcess { pid: 12, program: "tiles", private: 50, is_fork: true }
  FakeProcess { ..fork, state: each("R", "D") }.appear()
  for _ in 0..3 { expect described(edit sampler) == "tiles=100" }
  expect sampler.sample(root).skipped == [ProcessId { pid: 12, start_time: 777 }]

  each(fork, FakeProcess { ..fork, state: "R", cpu_ticks: 2 }).appear()
  expect described(edit sampler) == "tiles=100 tiles=50"
}

test "a process that ends while it's read is left out" {
  var sampler = sampler_above([20])
  Machine.processes[20] = ProcessInfo { name: "python3.11", parent: root, memory: none }
  ending = FakeProcess { pid: 20, program: "ways", private: 7 }
  ending.appear()
  files = each("stat", "cmdline smaps_rollup status", "smaps_rollup", "status")
  for file in files.words() { io.remove("{ending.folder()}/{file}") }
  expect described(edit sampler) == ""
}
