import io
import system { FakeDisk }
import unix { FakeMachine, ProcessInfo }
import ./fake_proc { FakeProcess }

with Fs, Disk, FileInfo, FileControl = FakeDisk.new(),
  Process = unix.FakeProcess.new(),
  Machine = FakeMachine.new()

const database = FakeProcess { pid: 30, program: "/usr/bin/postgres", parent: 1 }

// unix.FakeProcess gives mapfit the pid 4242.
fn boot() {
  FakeProcess { pid: 1, program: "init", parent: 0 }.appear()
  FakeProcess { pid: 7, program: "sh", parent: 1 }.appear()
  FakeProcess { pid: 4242, program: "mapfit", parent: 7 }.appear()
  FakeProcess { pid: 8, program: "redis", parent: 7 }.appear()
  database.appear()
  FakeProcess { pid: 29, program: "postgres", parent: 30 }.appear()
  Machine.processes[30] = ProcessInfo { name: "postgres", parent: 1, memory: none }
}

test "servers go by their files' names, and parents come first" {
  boot()
  found = find([8, 29, 30, 8])
  expect names_of(found) == ["postgres", "redis"]
  expect found.map(server => server.process.pid) == [30, 8, 29, 8]
}

test "mapfit and its ancestors can't be watched" {
  boot()
  expect find([30, each(1, 7, 4242)]) fails :above_mapfit(_)
}

test "a number that's free, a zombie's or a thread's is no process" {
  boot()
  zombie = FakeProcess { pid: 40, program: "redis", state: "Z" }
  zombie.appear()
  io.save("{zombie.folder()}/stat", zombie.stat(address_space: 0))
  FakeProcess { ..database, pid: 31 }.appear()
  io.save("/proc/31/status", database.status())
  expect find([30, each(-1, 0, 99_999_999, 40, 31)]) fails :no_process(_)
}

test "a server has ended if it's gone or a zombie, or its number has been reused" {
  boot()
  server = find([30])[0]
  expect not server.has_ended()

  // Its other threads run on.
  FakeProcess { ..database, thread: 31, start_time: 800 }.appear()
  io.save("{database.folder()}/stat", database.stat(address_space: 0))
  expect not server.has_ended()

  io.remove_tree(each("/proc/30", "/proc/30/task/31"))
  expect server.has_ended()
  FakeProcess { ..database, start_time: 778 }.appear()
  expect server.has_ended()
}
