import io
import system { FakeDisk }
import unix { FakeMachine }
import ./amounts { mib }
import ./fake_proc { FakeProcess, FakeRegion, LiveFiles, Overlay, maps_of, set_machine_shared }
import ./sampled {
  appear_with, bare_database, charged, loader, sampler_above, total_charged, write_cache,
}

with Fs, Disk, FileInfo, FileControl = FakeDisk.new(),
  Process = unix.FakeProcess.new(),
  Machine = FakeMachine.new()

// The machine's total is no help, since the region is older than the trial, or in another tmpfs.
test "brief workers don't hide their parent's shared memory, even beside a server's" (
  touched: u8,
  workers: u8,
  served: u8,
  is_elsewhere: Bool,
) {
  set_machine_shared(5000 * mib)
  appear_with(bare_database, [(1, Int(served))], served)
  FakeProcess { pid: 12, program: "sh" }.appear()
  var sampler = sampler_above([12, 11], [50])
  mapped: List<(Int, Int)> = if is_elsewhere { [] } else { [(2, 900)] }
  appear_with(loader, mapped, touched, share: Int(touched) / (Int(workers) + 1))
  expect charged(edit sampler) == [0, Int(touched), Int(served)]
}

test "a page that one process has mapped twice counts once" {
  set_machine_shared(5000 * mib)
  var sampler = sampler_above([11])
  appear_with(loader, [(1, 100), (1, 100)], 200, share: 100)
  expect charged(edit sampler) == [100]
}

test "a server's shared memory counts once, though the importer shares it" {
  set_machine_shared(each(300, 5000) * mib)
  appear_with(bare_database, [(1, 300)], 200)
  var sampler = sampler_above([11], [50])
  appear_with(bare_database, [(1, 300)], 200, share: 100)
  appear_with(loader, [(1, 300)], 200, share: 100)
  expect charged(edit sampler) == [100, 200]
}

test "a server's shared memory still counts when other programs free theirs" {
  set_machine_shared(5000 * mib)
  appear_with(bare_database, [(1, 300)])
  var sampler = sampler_above([11], [50])
  appear_with(loader, [(2, 900)], 40)
  set_machine_shared(each(340, 1000) * mib)
  expect charged(edit sampler) == [40, 300]
}

test "a server's shared memory isn't taken for the importer's once it's freed, or written to" {
  write_cache(1, 256, Clock.now() - 1s)
  cache = FakeRegion { number: 1, size: mib, path: "/dev/shm/maps/node cache 1" }
  set_machine_shared(101 * mib)
  appear_with(bare_database, [], 1)
  bare_database.set_maps([cache])
  hides = each(false, true)
  if hides { io.save("{bare_database.folder()}/smaps_rollup", "") }
  var sampler = sampler_above([11], [50])

  appear_with(loader, [])
  loader.set_maps([cache, FakeRegion { number: 2, size: 64 * mib }])
  write_cache(1, 256, Clock.now())
  expect charged(edit sampler) == [0, 1]

  appear_with(bare_database, [])
  appear_with(loader, [(2, 900)])
  set_machine_shared(100 * mib)
  expect charged(edit sampler) == [0, 0]
}

test "each server is charged only as far as its own regions have room" {
  set_machine_shared(5000 * mib)
  appear_with(bare_database, [(1, 300)], 20)
  appear_with(FakeProcess { pid: 60, program: "cache" }, [(2, 400), (3, 50)])
  var sampler = sampler_above([], [50, 60])
  expect charged(edit sampler) == [300, 450]
  set_machine_shared(600 * mib)
  expect charged(edit sampler) == [150, 450]
}

test "the shared memory of a server that hides its shares counts once, beside the importer's" {
  others = each(0, 5000)
  set_machine_shared((others + 300) * mib)
  appear_with(FakeProcess { ..bare_database, children: [51] }, [], 300)
  appear_with(FakeProcess { ..bare_database, pid: 51 }, [], 300)
  for pid in [50, 51] {
    for file in ["smaps_rollup", "maps"] { Fs.denied.push("/proc/{pid}/task/{pid}/{file}") }
  }

  var sampler = sampler_above([11], [50])
  appear_with(loader, [(1, 300)], 300, share: 100)
  expect charged(edit sampler) == [100, 200, 0]

  appear_with(loader, [(2, 900)], 40)
  set_machine_shared((others + 340) * mib)
  expect charged(edit sampler) == [40, 300, 0]
}

// What a process does with a region, round and round. While it's `detached`, the region has left
// its maps and its shares, but it still has the pages, and others still split them with it.
type Phase = touched | detached | unmapped | mapped

// A /proc in which the server has touched all of a region of 24 MiB, and two of the importer's
// processes map it too. After each file that's read, the next of `moves` takes one of them a phase
// on.
type RemappingProc { phases: [Phase; 2], faults: [Int; 2] = [0, 0], moves: List<Mover> = [] }
type Mover = nobody | first | second

RemappingProc is LiveFiles {
  fn file(edit self, path: Str, _now: Moment) -> Text? {
    text = try @process_file(path)
    if @moves.pop() is some(mover) and mover is not :nobody { @advance(Int(mover) - 1) }
    text
  }
}

// A fault brings in 64 KiB.
fn RemappingProc.advance(edit self, at: Int) {
  @phases[at] = Phase.all[(Int(@phases[at]) + 1) % 4]
  if @phases[at] is :touched { @faults[at] += 24 * 16 }
}

fn RemappingProc.process_file(self, path: Str) -> Text? {
  share = (24 << 10) / (1 + @phases.count(phase => phase is :touched | :detached))
  all = [(11, @phases[0], @faults[0]), (12, @phases[1], @faults[1]), (50, Phase.touched, 0)]
  for (pid, phase, faults) in all {
    holder = FakeProcess { pid, program: "db", shared: 24 << 10, faults }
    other = FakeProcess { ..holder, shared: 0 }
    if path == "/proc/{pid}/stat" and faults > 0 { return holder.stat() }
    match path.strip_prefix("{holder.folder()}/") else continue {
      "status" => return if phase is :touched | :detached {
        holder.status()
      } else {
        other.status()
      }
      "smaps_rollup" => return if phase is :touched {
        holder.rollup(0, share)
      } else {
        other.rollup(0, 0)
      }
      "maps" => return if phase is :touched | :mapped {
        maps_of([FakeRegion { number: 7, size: 24 * mib, path: "/dev/shm/db" }])
      } else {
        ""
      }
      else => {}
    }
  }

  none
}

// With no sample of its mapping, a whole round between two reads would look like other memory.
test "a server's page counts once, however the importer maps and unmaps it during a sample" (
  phases: [Phase; 2],
  moves: [Mover; 32],
  was_seen_mapped: Bool,
  others: u8,
) {
  set_machine_shared((24 + Int(others)) * mib)
  for pid in [11, 12, 50] { FakeProcess { pid, program: "db" }.appear() }
  first: Phase = if was_seen_mapped { :touched } else { :unmapped }
  var kernel = Overlay { live: RemappingProc { phases: [first; 2] } }
  var sampler = with Fs = edit kernel { sampler_above([11, 12], [50]) }
  expect (with Fs = edit kernel { charged(edit sampler).sum() }) == 24

  kernel.live.phases = phases
  for mover in moves {
    may_move = was_seen_mapped or kernel.live.moves.count(each => each == mover) < 3
    kernel.live.moves.push(if may_move { mover } else { :nobody })
  }

  expect (with Fs = edit kernel { total_charged(edit sampler) }) == 24 << 20
}

// The server has another region each time that its maps are read.
type RotatingProc { regions_made: Int = 0 }

RotatingProc is LiveFiles {
  fn file(edit self, path: Str, _now: Moment) -> Text? {
    if path != "/proc/50/task/50/maps" { return none }
    @regions_made += 1
    maps_of([FakeRegion { number: @regions_made, size: 200 * mib }])
  }
}

test "a server's region isn't added to one that replaces it during a sample" {
  set_machine_shared(5000 * mib)
  appear_with(bare_database, [], 200)
  var sampler = sampler_above([], [50]), kernel = Overlay { live: RotatingProc {} }
  expect (with Fs = edit kernel { charged(edit sampler) }) == [200]
}
