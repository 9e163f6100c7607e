// Helpers for the tests that run a Sampler on a fake /proc.
import file_details
import io
import system
import ./amounts { kib, mib }
import ./fake_proc { FakeProcess, FakeRegion }
import ./sampler { Sampler }
import ./samples { ProcessId }

pub const page = 4 * kib

// The unit in which the models hand out memory.
pub const block_kib = 6 << 10

// The importer's processes are those below this one.
pub const root = 10

pub const loader = FakeProcess { pid: 11, program: "load" }
pub const bare_database = FakeProcess { pid: 50, program: "db" }

// Its trial has just begun.
pub fn sampler_above(children: [Int], servers: [Int] = []) -> Sampler {
  FakeProcess { pid: root, program: "root", children, private: 999 }.appear()
  var sampler = Sampler.new(page, servers.map(pid => ProcessId { pid, start_time: 777 }))
  _ = sampler.begin_trial()
  sampler
}

// Takes a sample, and gives each process's stage and KiB.
pub fn described(edit sampler: Sampler) -> Text {
  sampler.sample(root).readings.map(each => "{each.stage}={each.needed / kib}").sorted().join(" ")
}

// Takes a sample, and gives each process's MiB.
pub fn charged(edit sampler: Sampler) -> List<Int> {
  sampler.sample(root).readings.map(each => each.needed / mib)
}

// Takes a sample, and gives the bytes of all its processes.
pub fn total_charged(edit sampler: Sampler) -> Int {
  sampler.sample(root).readings.sum(each => each.needed)
}

// The amounts are in MiB. It has mapped each of `mapped`, which is a region's number and its size.
pub fn appear_with(
  process: FakeProcess,
  mapped: [(Int, Int)],
  touched: Int = 0,
  share: Int? = none,
) {
  sharer = FakeProcess { ..process, shared: touched << 10 }
  sharer.appear()
  io.save("{sharer.folder()}/smaps_rollup", sharer.rollup(0, (share else touched) << 10))
  sharer.set_maps(mapped.map(((number, size)) => FakeRegion { number, size: size * mib }))
}

pub fn write_cache(number: Int, pages: Int, written: Moment) {
  path: Path = "/dev/shm/maps/node cache {number}"
  io.make_folders("/dev/shm/maps")
  io.save(path, List.filled(pages * page, u8(1)), durable: false)
  file_details.set_times(path, system.FileTime.of(written), system.FileTime.of(written))
}
