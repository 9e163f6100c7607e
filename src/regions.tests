import system { FakeDisk }
import unix { FakeMachine }
import ./amounts { mib }
import ./fake_proc { FakeProcess, FakeRegion, set_machine_shared }
import ./sampled {
  appear_with, bare_database, charged, loader, page, root, sampler_above, total_charged,
  write_cache,
}

with Fs, Disk, FileInfo, FileControl = FakeDisk.new(),
  Process = unix.FakeProcess.new(),
  Machine = FakeMachine.new()

// These amounts are in MiB. Its process has touched `seen`, and workers that have ended `unseen`.
data Mapping { kind: Kind, seen: u8, unseen: u8, untouched: u8 }
type Mappings = List<Mapping> where it.size <= 3

table Kind  | path: Str {
  anonymous | "/dev/zero (deleted)"
  named     | "[anon_shmem:nodes]"
  system_v  | "/SYSV0052e2c1 (deleted)"
  memfd     | "/memfd:node cache (deleted)"
  posix     | "/dev/shm/psm_1"
}

test "shared memory counts once, whoever touched it, and others' only where it could be ours" (
  mappings: Mappings,
  earlier: u8,
  others: u8,
) {
  set_machine_shared(Int(earlier) * mib)
  var sampler = sampler_above([11, 12])
  on_disk = FakeRegion { number: 7, size: 1024 * mib, path: "/maps/flat nodes", device: "08:01" }
  var maps: List<FakeRegion> = [on_disk], seen = 0, held = 0, room = 0
  for at, region in mappings {
    size = Int(region.seen) + region.unseen + region.untouched
    maps.push(FakeRegion { number: at, size: size * mib, path: region.kind.path, start: mib })
    seen += region.seen
    held += Int(region.seen) + region.unseen
    room += size
  }

  for (pid, shared) in [(11, seen), (12, 0)] {
    process = FakeProcess { pid, program: "db", shared: shared << 10 }
    process.appear()
    process.set_maps(maps)
  }

  set_machine_shared((Int(earlier) + held) * mib)
  expect sampler.sample(root).readings.map(each => each.needed) == [held << 20, 0]

  set_machine_shared((Int(earlier) + held + others) * mib)
  expect held << 20 <= total_charged(edit sampler) <= room << 20

  set_machine_shared(0)
  expect total_charged(edit sampler) == seen << 20
}

// The server's region was filled before the trial, and the importer's during it.
test "earlier shared memory counts only as far as the server's regions have room" (
  served: Mapping,
  own: Mapping,
  others: u8,
) {
  (filled, own_filled) = (Int(served.seen) + served.unseen, Int(own.seen) + own.unseen)
  set_machine_shared((filled + others) * mib)
  appear_with(bare_database, [(1, filled + served.untouched)], served.seen)
  var sampler = sampler_above([11], [50])

  appear_with(loader, [(2, own_filled + own.untouched)], own.seen)
  set_machine_shared((filled + others + own_filled) * mib)
  expect charged(edit sampler) == [own_filled, filled + min(others, served.untouched)]
}

test "a private mapping of a server's file counts once too, and one of /dev/zero is no region" {
  set_machine_shared(5000 * mib)
  for (process, modes) in [(bare_database, "rw-s"), (loader, "r--p")] {
    appear_with(process, [], 200, share: 100)
    process.set_maps([
      FakeRegion { number: 1, size: 200 * mib, path: "/dev/shm/db", modes },
      FakeRegion { number: 4, size: 200 * mib, modes: "rw-p", device: "00:05" },
    ])
  }

  var sampler = sampler_above([11], [50])
  expect charged(edit sampler) == [100, 100]
}

// One of the importer's regions, with what the last run `left` in it, and what workers that have
// ended put there this time. These amounts are in pages.
data Cache { left: u8, filled: u8, untouched: u8 }
type Caches = List<Cache> where it.size <= 3

fn Cache.region(self, number: Int, path: Str) -> FakeRegion {
  FakeRegion { number, size: (Int(@filled) + @untouched) * page, path }
}

test "leftovers that a sample finds emptied make no difference, whatever takes their place" (
  caches: Caches,
  kind: Kind,
  others: u16,
) {
  set_machine_shared((others + caches.sum(cache => Int(cache.left))) * page)
  var sampler = sampler_above([11])
  loader.appear()
  set_machine_shared(Int(others) * page)
  expect total_charged(edit sampler) == 0

  var maps = List<FakeRegion>(), filled = 0
  for at, cache in caches {
    maps.push(cache.region(at, kind.path))
    loader.set_maps(maps)
    filled += cache.filled
    set_machine_shared((others + filled) * page)
    expect total_charged(edit sampler) == filled * page
  }
}

// Another program's file is mapped too, but isn't written to.
test "leftovers in /dev/shm make no difference, even if they're overwritten between two samples" (
  caches: Caches,
  others: u8,
) {
  for at, cache in caches { write_cache(at, cache.left, Clock.now() - 1s) }
  write_cache(9, others, Clock.now() - 1s)
  var in_machine = others + caches.sum(cache => Int(cache.left))
  set_machine_shared(in_machine * page)
  var sampler = sampler_above([11])
  loader.appear()

  unwritten = FakeRegion { number: 9, size: Int(others) * page, path: "/dev/shm/maps/node cache 9" }
  var maps: List<FakeRegion> = [unwritten]
  var filled = 0
  for at, cache in caches {
    maps.push(cache.region(at, "/dev/shm/maps/node cache {at}"))
    loader.set_maps(maps)
    write_cache(at, cache.filled, Clock.now())
    filled += cache.filled
    in_machine += Int(cache.filled) - cache.left
    set_machine_shared(in_machine * page)
    expect total_charged(edit sampler) == filled * page
  }
}
