import io
import system { FakeDisk }
import unix { FakeMachine, ProcessInfo }
import ./amounts { mib }
import ./fake_proc { FakeProcess, FakeRegion, LiveFiles, Overlay, maps_of, set_machine_shared }
import ./sampled {
  appear_with, bare_database, charged, described, loader, page, root, sampler_above, total_charged,
  write_cache,
}

with Fs, Disk, FileInfo, FileControl = FakeDisk.new(),
  Process = unix.FakeProcess.new(),
  Machine = FakeMachine.new()

// These amounts are in MiB. Its process has touched `seen`, and workers that have ended `unseen`.
data Mapping { kind: Kind, seen: u8, unseen: u8, untouched: u8 }
type Mappings = List<Mapping> where it.size <= 3

table Kind  | path: Str {
  anonymous | "/dev/zero (deleted)"
  named     | "[anon_shmem:nodes]"
  system_v  | "/SYSV0052e2c1 (deleted)"
  memfd     | "/memfd:node cache (deleted)"
  posix     | "/dev/shm/psm_1"
}

test "shared memory counts once, whoever touched it, and others' only where it could be ours" (
  mappings: Mappings,
  earlier: u8,
  others: u8,
) {
  set_machine_shared(Int(earlier) * mib)
  var sampler = sampler_above([11, 12])
  on_disk = FakeRegion { number: 7, size: 1024 * mib, path: "/maps/flat nodes", device: "08:01" }
  var maps: List<FakeRegion> = [on_disk], seen = 0, held = 0, room = 0
  for at, region in mappings {
    size = Int(region.seen) + region.unseen + region.untouched
    maps.push(FakeRegion { number: at, size: size * mib, path: region.kind.path, start: mib })
    seen += region.seen
    held += Int(region.seen) + region.unseen
    room += size
  }

  for (pid, shared) in [(11, seen), (12, 0)] {
    process = FakeProcess { pid, program: "db", shared: shared << 10 }
    process.appear()
    process.set_maps(maps)
  }

  set_machine_shared((Int(earlier) + held) * mib)
  expect sampler.sample(root).readings.map(each => each.needed) == [held << 20, 0]

  set_machine_shared((Int(earlier) + held + others) * mib)
  expect held << 20 <= total_charged(edit sampler) <= room << 20

  set_machine_shared(0)
  expect total_charged(edit sampler) == seen << 20
}

// One of the importer's regions, with what the last run `left` in it, and what workers that have
// ended put there this time. These amounts are in pages.
data Cache { left: u8, filled: u8, untouched: u8 }
type Caches = List<Cache> where it.size <= 3

fn Cache.region(self, number: Int, path: Str) -> FakeRegion {
  FakeRegion { number, size: (Int(@filled) + @untouched) * page, path }
}

test "leftovers that a sample finds emptied make no difference, whatever takes their place" (
  caches: Caches,
  kind: Kind,
  others: u16,
) {
  set_machine_shared((others + caches.sum(cache => Int(cache.left))) * page)
  var sampler = sampler_above([11])
  loader.appear()
  set_machine_shared(Int(others) * page)
  expect total_charged(edit sampler) == 0

  var maps = List<FakeRegion>(), filled = 0
  for at, cache in caches {
    maps.push(cache.region(at, kind.path))
    loader.set_maps(maps)
    filled += cache.filled
    set_machine_shared((others + filled) * page)
    expect total_charged(edit sampler) == filled * page
  }
}

// Another program's file is mapped too, but isn't written to.
test "nor do leftovers in /dev/shm that are overwritten in turn, between two samples" (
  caches: Caches,
  others: u8,
) {
  for at, cache in caches { write_cache(at, cache.left, Clock.now() - 1s) }
  write_cache(9, others, Clock.now() - 1s)
  var in_machine = others + caches.sum(cache => Int(cache.left))
  set_machine_shared(in_machine * page)
  var sampler = sampler_above([11])
  loader.appear()

  unwritten = FakeRegion { number: 9, size: Int(others) * page, path: "/dev/shm/maps/node cache 9" }
  var maps: List<FakeRegion> = [unwritten]
  var filled = 0
  for at, cache in caches {
    maps.push(cache.region(at, "/dev/shm/maps/node cache {at}"))
    loader.set_maps(maps)
    write_cache(at, cache.filled, Clock.now())
    filled += cache.filled
    in_machine += Int(cache.filled) - cache.left
    set_machine_shared(in_machine * page)
    expect total_charged(edit sampler) == filled * page
  }
}

// The machine's total is no help, since the region is older than the trial, or in another tmpfs.
test "nor do they hide the shared memory that it has touched, even beside a server's" (
  touched: u8,
  workers: u8,
  served: u8,
  is_elsewhere: Bool,
) {
  set_machine_shared(5000 * mib)
  appear_with(bare_database, [(1, Int(served))], served)
  FakeProcess { pid: 12, program: "sh" }.appear()
  var sampler = sampler_above([12, 11], [50])
  mapped: List<(Int, Int)> = if is_elsewhere { [] } else { [(2, 900)] }
  appear_with(loader, mapped, touched, share: Int(touched) / (Int(workers) + 1))
  expect charged(edit sampler) == [0, Int(touched), Int(served)]
}

test "a page that one process has mapped twice counts once" {
  set_machine_shared(5000 * mib)
  var sampler = sampler_above([11])
  appear_with(loader, [(1, 100), (1, 100)], 200, share: 100)
  expect charged(edit sampler) == [100]
}

test "a fork counts once it sleeps or works, and a vfork never does" {
  var sampler = sampler_above([11])
  FakeProcess { pid: 11, program: "tiles", private: 100, children: [12] }.appear()
  fork = FakeProcess { pid: 12, program: "tiles", private: 50, is_fork: true }
  FakeProcess { ..fork, state: each("R", "D") }.appear()
  for _ in 0..3 { expect described(edit sampler) == "tiles=100" }
  expect sampler.sample(root).skipped == [ProcessId { pid: 12, start_time: 777 }]

  each(fork, FakeProcess { ..fork, state: "R", cpu_ticks: 2 }).appear()
  expect described(edit sampler) == "tiles=100 tiles=50"
}

test "a process that ends while it's read is left out" {
  var sampler = sampler_above([20])
  Machine.processes[20] = ProcessInfo { name: "python3.11", parent: root, memory: none }
  ending = FakeProcess { pid: 20, program: "ways", private: 7 }
  ending.appear()
  files = each("stat", "cmdline smaps_rollup status", "smaps_rollup", "status")
  for file in files.words() { io.remove("{ending.folder()}/{file}") }
  expect described(edit sampler) == ""
}

// The server's region was filled before the trial, and the importer's during it.
test "earlier shared memory counts only as far as the server's regions have room" (
  served: Mapping,
  own: Mapping,
  others: u8,
) {
  (filled, own_filled) = (Int(served.seen) + served.unseen, Int(own.seen) + own.unseen)
  set_machine_shared((filled + others) * mib)
  appear_with(bare_database, [(1, filled + served.untouched)], served.seen)
  var sampler = sampler_above([11], [50])

  appear_with(loader, [(2, own_filled + own.untouched)], own.seen)
  set_machine_shared((filled + others + own_filled) * mib)
  expect charged(edit sampler) == [own_filled, filled + min(others, served.untouched)]
}

test "a server's shared memory counts once, though the importer shares it" {
  set_machine_shared(each(300, 5000) * mib)
  appear_with(bare_database, [(1, 300)], 200)
  var sampler = sampler_above([11], [50])
  appear_with(bare_database, [(1, 300)], 200, share: 100)
  appear_with(loader, [(1, 300)], 200, share: 100)
  expect charged(edit sampler) == [100, 200]
}

test "a private mapping of a server's file counts once too, and one of /dev/zero is no region" {
  set_machine_shared(5000 * mib)
  for (process, modes) in [(bare_database, "rw-s"), (loader, "r--p")] {
    appear_with(process, [], 200, share: 100)
    process.set_maps([
      FakeRegion { number: 1, size: 200 * mib, path: "/dev/shm/db", modes },
      FakeRegion { number: 4, size: 200 * mib, modes: "rw-p", device: "00:05" },
    ])
  }

  var sampler = sampler_above([11], [50])
  expect charged(edit sampler) == [100, 100]
}

// What a process does with a region, round and round. While it's `detached`, the region has left
// its maps and its shares, but it still has the pages, and others still split them with it.
type Phase = touched | detached | unmapped | mapped

// A /proc in which the server has touched all of a region of 24 MiB, and two of the importer's
// processes map it too. After each file that's read, the next of `moves` takes one of them a phase
// on.
type RemappingProc { phases: [Phase; 2], faults: [Int; 2] = [0, 0], moves: List<Mover> = [] }
type Mover = nobody | first | second

RemappingProc is LiveFiles {
  fn file(edit self, path: Str, _now: Moment) -> Text? {
    text = try @process_file(path)
    if @moves.pop() is some(mover) and mover is not :nobody { @advance(Int(mover) - 1) }
    text
  }
}

// A fault brings in 64 KiB.
fn RemappingProc.advance(edit self, at: Int) {
  @phases[at] = Phase.all[(Int(@phases[at]) + 1) % 4]
  if @phases[at] is :touched { @faults[at] += 24 * 16 }
}

fn RemappingProc.process_file(self, path: Str) -> Text? {
  share = (24 << 10) / (1 + @phases.count(phase => phase is :touched | :detached))
  all = [(11, @phases[0], @faults[0]), (12, @phases[1], @faults[1]), (50, Phase.touched, 0)]
  for (pid, phase, faults) in all {
    holder = FakeProcess { pid, program: "db", shared: 24 << 10, faults }
    other = FakeProcess { ..holder, shared: 0 }
    if path == "/proc/{pid}/stat" and faults > 0 { return holder.stat() }
    match path.strip_prefix("{holder.folder()}/") else continue {
      "status" => return if phase is :touched | :detached {
        holder.status()
      } else {
        other.status()
      }
      "smaps_rollup" => return if phase is :touched {
        holder.rollup(0, share)
      } else {
        other.rollup(0, 0)
      }
      "maps" => return if phase is :touched | :mapped {
        maps_of([FakeRegion { number: 7, size: 24 * mib, path: "/dev/shm/db" }])
      } else {
        ""
      }
      else => {}
    }
  }

  none
}

// With no sample of its mapping, a whole round between two reads would look like other memory.
test "a server's page counts once, however the importer maps and unmaps it during a sample" (
  phases: [Phase; 2],
  moves: [Mover; 32],
  was_seen_mapped: Bool,
  others: u8,
) {
  set_machine_shared((24 + Int(others)) * mib)
  for pid in [11, 12, 50] { FakeProcess { pid, program: "db" }.appear() }
  first: Phase = if was_seen_mapped { :touched } else { :unmapped }
  var kernel = Overlay { live: RemappingProc { phases: [first; 2] } }
  var sampler = with Fs = edit kernel { sampler_above([11, 12], [50]) }
  expect (with Fs = edit kernel { charged(edit sampler).sum() }) == 24

  kernel.live.phases = phases
  for mover in moves {
    may_move = was_seen_mapped or kernel.live.moves.count(each => each == mover) < 3
    kernel.live.moves.push(if may_move { mover } else { :nobody })
  }

  expect (with Fs = edit kernel { total_charged(edit sampler) }) == 24 << 20
}

// The server has another region each time that its maps are read.
type RotatingProc { regions_made: Int = 0 }

RotatingProc is LiveFiles {
  fn file(edit self, path: Str, _now: Moment) -> Text? {
    if path != "/proc/50/task/50/maps" { return none }
    @regions_made += 1
    maps_of([FakeRegion { number: @regions_made, size: 200 * mib }])
  }
}

test "a server's region isn't added to one that replaces it during a sample" {
  set_machine_shared(5000 * mib)
  appear_with(bare_database, [], 200)
  var sampler = sampler_above([], [50]), kernel = Overlay { live: RotatingProc {} }
  expect (with Fs = edit kernel { charged(edit sampler) }) == [200]
}

test "a server's shared memory still counts when other programs free theirs" {
  set_machine_shared(5000 * mib)
  appear_with(bare_database, [(1, 300)])
  var sampler = sampler_above([11], [50])
  appear_with(loader, [(2, 900)], 40)
  set_machine_shared(each(340, 1000) * mib)
  expect charged(edit sampler) == [40, 300]
}

test "a server's shared memory isn't taken for the importer's once it's freed, or written to" {
  write_cache(1, 256, Clock.now() - 1s)
  cache = FakeRegion { number: 1, size: mib, path: "/dev/shm/maps/node cache 1" }
  set_machine_shared(101 * mib)
  appear_with(bare_database, [], 1)
  bare_database.set_maps([cache])
  hides = each(false, true)
  if hides { io.save("{bare_database.folder()}/smaps_rollup", "") }
  var sampler = sampler_above([11], [50])

  appear_with(loader, [])
  loader.set_maps([cache, FakeRegion { number: 2, size: 64 * mib }])
  write_cache(1, 256, Clock.now())
  expect charged(edit sampler) == [0, 1]

  appear_with(bare_database, [])
  appear_with(loader, [(2, 900)])
  set_machine_shared(100 * mib)
  expect charged(edit sampler) == [0, 0]
}

test "each server is charged only as far as its own regions have room" {
  set_machine_shared(5000 * mib)
  appear_with(bare_database, [(1, 300)], 20)
  appear_with(FakeProcess { pid: 60, program: "cache" }, [(2, 400), (3, 50)])
  var sampler = sampler_above([], [50, 60])
  expect charged(edit sampler) == [300, 450]
  set_machine_shared(600 * mib)
  expect charged(edit sampler) == [150, 450]
}

test "the shared memory of a server that hides its shares counts once, beside the importer's" {
  others = each(0, 5000)
  set_machine_shared((others + 300) * mib)
  appear_with(FakeProcess { ..bare_database, children: [51] }, [], 300)
  appear_with(FakeProcess { ..bare_database, pid: 51 }, [], 300)
  for pid in [50, 51] {
    for file in ["smaps_rollup", "maps"] { Fs.denied.push("/proc/{pid}/task/{pid}/{file}") }
  }

  var sampler = sampler_above([11], [50])
  appear_with(loader, [(1, 300)], 300, share: 100)
  expect charged(edit sampler) == [100, 200, 0]

  appear_with(loader, [(2, 900)], 40)
  set_machine_shared((others + 340) * mib)
  expect charged(edit sampler) == [40, 300, 0]
}
