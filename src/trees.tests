import io
import system { FakeDisk }
import unix { FakeMachine }
import ./fake_proc { FakeProcess }
import ./sampled { described, root, sampler_above }
import ./samples { Totals }

with Fs, Disk, FileInfo, FileControl = FakeDisk.new(),
  Process = unix.FakeProcess.new(),
  Machine = FakeMachine.new()

test "a sample finds the children of every thread, at any depth, and no other process" {
  var sampler = sampler_above([11, 404])
  FakeProcess { pid: 11, program: "import", private: 1 }.appear()
  FakeProcess { pid: 11, thread: 12, program: "import", private: 1, children: [13] }.appear()
  FakeProcess { pid: 13, program: "a) S (b", private: 2 }.appear()
  FakeProcess { pid: 14, program: "stranger", private: 3 }.appear()
  expect described(edit sampler) == "a) S (b=2 import=1"
}

test "the faults of processes that have ended are counted once, wherever they are" {
  var sampler = sampler_above([])
  FakeProcess { pid: root, program: "root", children: [11], faults: 9, child_faults: 1 }.appear()
  FakeProcess { pid: 11, program: "sh", children: [12, 13], faults: 9, child_faults: 20 }.appear()
  zombie = FakeProcess { pid: 12, program: "sh", state: "Z", faults: 300, child_faults: 4000 }
  for ended in [zombie, FakeProcess { ..zombie, pid: 13, state: "X" }] {
    ended.appear()
    io.save("{ended.folder()}/stat", ended.stat(address_space: 0))
  }

  io.save("/proc/stat", "ctxt 5\nprocesses 77\nprocs_running 1\n")
  expect sampler.sample(root).totals == Totals { started: 77, ended_faulted: 4321 * 4096 }
}

const database = FakeProcess { pid: 50, program: "db", private: 100, children: [51] }
const backend = FakeProcess { pid: 51, program: "worker", private: 20 }

test "a server's processes are sampled with the importer's, once however they're watched" {
  for process in [database, backend, FakeProcess { pid: 11, program: "load", private: 1 }] {
    process.appear()
  }

  servers: List<Int> = each([50], [50, 50], [50, 51])
  var sampler = sampler_above([11], servers)
  expect described(edit sampler) == "db=100 load=1 worker=20"
  expect sampler.sample(root).readings.map(each => each.is_server) == [false, true, true]
}

test "a server's later descendants are watched too, even once they've lost their parent" {
  database.appear()
  var sampler = sampler_above([], [50])
  expect described(edit sampler) == "db=100"
  backend.appear()
  expect described(edit sampler) == "db=100 worker=20"

  FakeProcess { ..database, children: [] }.appear()
  FakeProcess { ..backend, children: [52] }.appear()
  FakeProcess { pid: 52, program: "helper", private: 3 }.appear()
  _ = sampler.begin_trial()
  expect described(edit sampler) == "db=100 helper=3 worker=20"
}

test "a process that takes a server's number isn't watched" {
  database.appear()
  var sampler = sampler_above([], [50])
  expect described(edit sampler) == "db=100"
  for process in [FakeProcess { ..database, start_time: 778 }, backend] { process.appear() }
  expect described(edit sampler) == ""
}

test "a server that adopts mapfit isn't charged for it, or for the importer" {
  FakeProcess { ..database, children: [4242] }.appear()
  FakeProcess { pid: 4242, program: "mapfit", private: 9, children: [root] }.appear()
  FakeProcess { pid: 11, program: "load", private: 1 }.appear()
  var sampler = sampler_above([11], [50])
  expect described(edit sampler) == "db=100 load=1"
}

test "the faults of a server's ended workers are kept apart from the importer's" {
  FakeProcess { ..database, faults: 9, child_faults: 300 }.appear()
  FakeProcess { pid: 11, program: "load", child_faults: 20 }.appear()
  var sampler = sampler_above([11], [50])
  expect sampler.sample(root).totals
    == Totals { ended_faulted: 20 * 4096, servers_ended_faulted: 300 * 4096 }
}
