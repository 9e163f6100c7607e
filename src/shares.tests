import io
import system { FakeDisk }
import unix { FakeMachine }
import ./amounts { kib, mib }
import ./fake_proc { FakeProcess, FakeRegion, LiveFiles, Overlay, set_machine_shared }
import ./sampled { block_kib, sampler_above, total_charged }
import ./sampler { Sampler }

with Fs, Disk, FileInfo, FileControl = FakeDisk.new(),
  Process = unix.FakeProcess.new(),
  Machine = FakeMachine.new()

// Three workers and four blocks of 6 MiB, which are either shared memory or inherited from a fork.
type Worker = Int where 0 <= it < 3
type Block = Int where 0 <= it < 4

// A /proc that changes while it's read. After each look at a process's memory, the next list of
// `moves` is made. A worker that `is_taking` touches the block, and any other lets it go.
type BusyProc {
  is_inherited: Bool,
  holds: [[Bool; 4]; 3],
  is_taking: [Bool; 3],
  moves: List<List<(Worker, Block)>>,
}

BusyProc is LiveFiles {
  fn file(edit self, path: Str, _now: Moment) -> Text? {
    text = try @memory_file(path)
    for (worker, block) in @moves.pop() else [] { @holds[worker][block] = @is_taking[worker] }
    text
  }
}

fn BusyProc.memory_file(self, path: Str) -> Text? {
  for worker, blocks in @holds {
    var whole = 0, share = 0
    for block, is_held in blocks {
      if not is_held { continue }
      whole += block_kib
      share += block_kib / @holds.count(other => other[block])
    }

    (inherited, shared) = if @is_inherited { (whole, 0) } else { (0, whole) }
    process = FakeProcess { pid: 11 + worker, program: "db", inherited, shared }
    if path == "{process.folder()}/status" { return process.status() }
    if path == "{process.folder()}/smaps_rollup" {
      return process.rollup(min(share, inherited), min(share, shared))
    }
  }

  none
}

// They've all mapped one region of `size` MiB, and touched the four blocks in it.
fn start_workers(size: Int) -> Sampler {
  for pid in 11..=13 {
    process = FakeProcess { pid, program: "db", stack: 11, shared: 4 * block_kib }
    process.appear()
    io.save("{process.folder()}/smaps_rollup", process.rollup(0, process.shared / 3))
    process.set_maps([FakeRegion { number: 7, size: size * mib, path: "/dev/shm/db" }])
  }

  sampler_above([11, 12, 13])
}

// What the machine's total shows: just the importer's gain, other programs' too, or none at all,
// since the region is older than the trial or they've freed as much.
type Memory = ours_alone | among_others | no_gain | inherited

test "a page counts once, however workers take it up or let it go during a sample" (
  memory: Memory,
  holds: [[Bool; 4]; 3],
  is_taking: [Bool; 3],
  moves: List<List<(Worker, Block)>>,
) {
  set_machine_shared(100 * mib)
  var sampler = start_workers(if memory is :among_others { 24 } else { 1000 })
  in_machine = match memory {
    :ours_alone => 124
    :among_others => 500
    else => 100
  }

  set_machine_shared(in_machine * mib)
  is_inherited = memory is :inherited
  busy = BusyProc {
    is_inherited,
    holds,
    is_taking: if is_inherited { [false; 3] } else { is_taking },
    moves,
  }

  total = with Fs = Overlay { live: busy } { total_charged(edit sampler) }
  expect total <= 24 << 20
  if memory is :ours_alone | :among_others { expect total == 24 << 20 }

  // Even where the machine's total is no help, what's left out is in proportion to what moved.
  held = [0, 1, 2, 3].count(block => holds.any(blocks => blocks[block]))
  expect total >= (held - Set.of(moves.flat_map(each => each)).size * 2) * block_kib * kib
}

test "shared memory counts once among processes that hide their shares" {
  set_machine_shared(100 * mib)
  var sampler = start_workers(1000)
  set_machine_shared(each(100, 124) * mib)
  for pid in each(11, 12, 13)..=13 {
    for file in ["smaps_rollup", "maps"] { Fs.denied.push("/proc/{pid}/task/{pid}/{file}") }
  }

  expect total_charged(edit sampler) == 24 << 20
}
