import io
import system { FakeDisk }
import unix { FakeMachine }
import ./amounts { kib, mib }
import ./fake_proc { FakeProcess }
import ./sampled { block_kib, described, root, sampler_above }

with Fs, Disk, FileInfo, FileControl = FakeDisk.new(),
  Process = unix.FakeProcess.new(),
  Machine = FakeMachine.new()

// What a process may do. The workers of a `batch` have its pages too, but are never read.
type Deed = grow | fork | run_program | batch | finish_batch | free | overwrite | end
type Deeds = List<(u8, Deed)> where it.size <= 12

// Each of `blocks` is the number of a block of private memory, and `batch` has each worker's.
data Modeled { process: FakeProcess, blocks: List<Int>, batch: List<List<Int>> = [] }

// Whatever the deed makes, a block or a process, gets the number `next`.
fn act(edit all: List<Modeled>, at: Int, deed: Deed, next: Int) {
  child = FakeProcess { ..all[at].process, pid: next, start_time: next }
  match deed {
    :grow => all[at].blocks.push(next)
    :fork =>
      all.push(Modeled { process: FakeProcess { ..child, is_fork: true }, blocks: all[at].blocks })
    :run_program => all.push(Modeled {
      process: FakeProcess { ..child, program: "step{next}", stack: next, is_fork: false },
      blocks: [next],
    })
    :batch => all[at].batch.push(all[at].blocks)
    :finish_batch => all[at].batch.clear()
    :free => _ = all[at].blocks.pop()
    :overwrite => if not all[at].blocks.is_empty() { all[at].blocks[0] = next }
    :end => _ = all.remove(at)
  }
}

// The youngest is listed first, as an orphan may be.
fn appear_together(all: [Modeled]) {
  children = all.map(member => member.process.pid).reversed()
  FakeProcess { pid: root, program: "root", children }.appear()
  holdings = all.flat_map(member => [member.blocks] + member.batch)
  for member in all {
    sharers = member.blocks.map(block => holdings.count(blocks => blocks.has(block)))
    process = FakeProcess {
      ..member.process,
      private: sharers.count(n => n == 1) * block_kib,
      inherited: sharers.count(n => n > 1) * block_kib,
    }

    process.appear()
    share = sharers.sum(n => if n > 1 { block_kib / n } else { 0 })
    io.save("{process.folder()}/smaps_rollup", process.rollup(share, 0))
  }
}

test "workers that come and go never hide their parent's memory, and a fork's counts once" (
  deeds: Deeds,
) {
  var sampler = sampler_above([])
  first = FakeProcess { pid: 100, program: "import", start_time: 100, stack: 100 }
  var all: List<Modeled> = [Modeled { process: first, blocks: [0, 1] }], has_let_go = false
  for step, (who, deed) in deeds {
    act(edit all, who % all.size, deed, 101 + step)
    if all.is_empty() { return }
    has_let_go = has_let_go or deed is :free | :overwrite | :end
    appear_together(all)
    readings = sampler.sample(root).readings
    for program, members in all.group_by(member => member.process.program[..]) {
      in_stage = readings.filter(each => each.stage == program).sum(each => each.needed)
      held = Set.of(members.flat_map(member => member.blocks)).size * block_kib * kib
      expect in_stage <= held
      expect members.all(member => in_stage >= member.blocks.size * block_kib * kib)

      // Only then can it be unclear which pages two of them share. Shares are rounded down.
      is_unclear = has_let_go and members.any(member => not member.batch.is_empty())
      expect is_unclear or in_stage > held - mib
    }
  }
}

test "what a fork has made is remembered, even if a listing overlooks it" {
  var sampler = sampler_above([11])
  parent = FakeProcess { pid: 11, program: "ways", inherited: 100, children: [12] }
  fork = FakeProcess { pid: 12, program: "ways", stack: 11, is_fork: true, inherited: 100 }
  for process in [parent, fork] { process.appear() }
  expect described(edit sampler) == "ways=0 ways=100"
  FakeProcess { ..parent, children: [] }.appear()
  expect described(edit sampler) == "ways=100"

  // Each has built an index, which brief workers have too.
  for process in [parent, fork] { FakeProcess { ..process, inherited: 600 }.appear() }
  expect described(edit sampler) == "ways=500 ways=600"
}
