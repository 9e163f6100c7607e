# Notes

## Rules that must always hold
1. A trial that was stopped at the ceiling is only a lower bound. No curve is fitted to it or passes
   by matching it, the forecast is never below what it reached, and it isn't taken to have stopped
   growing there, unless a cap says so.
2. Stages are added together only if they were seen running at the same moment, and stages that
   were seen together are never left out of the top of the range.
3. There's no forecast from too few distinct sizes, or if some stage has no curve that predicts a
   run that the curve wasn't fitted to. A curve is first cut off at its stage's cap.
4. We're told that the map fits only if the whole range fits, and that it doesn't only if none of
   the range does.
5. Every process that the importer starts is watched, even one that detaches, and none is left
   running after its trial.
6. A saved trial is never lost, changed by a forecast, or mixed with those of another importer command
   or other servers.
7. A saved peak is never more than a sample showed, so a mapped file on disk never counts
   towards it.
8. Unless its cap forbids it, a stage's top always has room for the growth that its peaks hint at. If
   they lie exactly on a line plus a square, and clearly aren't flat, it's never below that curve. If
   they're flat but vary, it leaves them room to grow.
9. Each process and shared page counts once, however many processes are touching it, and even if it's
   watched twice, is being unmapped, or is shared by the importer and a server. But a fork that hides its
   shares is charged in full for its private pages, since nothing shows which of them it still shares.
10. A run is never saved as finished if, during it, the kernel killed for memory or a process that was
    given to `--watch` ended, even one whose number is reused.
11. A watched server is never signalled or waited for, however a trial ends.
12. A cap never raises a range, or contradicts a trial.
13. A report always says how many trials were set aside, if any were.
14. Workers that come and go never hide memory that their parent holds.

## Other rules
- A run whose importer fails, is killed by something else or wants the terminal isn't saved, and no
  further extract is tried. The importer's input is empty, and its output goes where mapfit's does.
- A run that the kernel's kill for memory has spoiled isn't cut short. If the importer then fails, the
  kill is given as the reason. The same goes for a watched process's end, though a kill is named first.
- `measure` refuses to run on a kernel with no `oom_kill` in /proc/vmstat, since it couldn't keep
  rule 10.
- A trial lasts until every process that the importer started has ended, however long that takes.
- Ctrl-C gives the importer 5 seconds to stop. Earlier trials are kept, and that one isn't.
- If a stage may have been over 10% and 8 MiB larger than any sample showed, the trial is only a
  lower bound. Between two samples, a process may have risen by as much as both its high-water mark
  and its page faults allow. A rise under 1 MiB is ignored. That goes for a small helper's spike too,
  so an importer with brief stages may need a shorter `--interval` before it gets a forecast.
- Faults that ended processes took after their last sample, or with none, count as such a rise, less
  1 MiB for each process that started or ended. They're put down to the largest stage that lost a
  process then, or else to an unknown stage of size 0. The importer's and the servers' are kept apart.
- Between two trials, Ctrl-Z pauses mapfit as usual.
- A database server counts only if the importer starts it, or it's watched.
- `--watch` takes a running process's number. A zombie's, or a thread's own, is "no process".
- A server's descendant that has been seen once is watched until it ends, even if it loses its parent.
- No trial is started once a watched process has ended.
- A server's spike from before a trial never makes a lower bound by itself. But below its old high-water
  mark, taking and freeing memory many times between two samples does, since it could be a real spike.
- The warning about a server that hides its shares comes once for each `measure`, however many do.
- A file with no trials takes any command and any servers.
- A file in a tmpfs or a memfd counts only while it's mapped, whether that mapping is shared or private.
- Memory that's given back with MADV_FREE still counts, since using it again takes no fault.
- A forked process that hasn't called exec counts while it sleeps, or once it has run for 20 ms.
- Private pages that forks have in common are charged to the eldest that's sure to have them. Together,
  a program and its forks count as no less than the sum of their shares, or than any one of them holds.
  What a fork is seen to gain, or to have to itself, is added to what its elders hold.
- The shared memory that counts is never less than any one process has touched and still has mapped,
  even if a program that isn't watched has those pages too.
- Shared pages that a process takes up or lets go during a sample count only as far as the machine's
  gain in the trial bears them out, or as one process's share does by itself. So does the
  shared memory of a process that hides its share, as a set-uid one does. A process that takes faults
  during a sample may have let go and taken up 16 pages for each, in regions that others map too.
- Shared memory that the machine has gained during a trial, and that no running process has touched,
  counts as far as the importer's mapped regions of shared memory have room for it. It's charged to
  the first process that has mapped the largest.
- That gain is counted from the lowest that a sample has found the machine's shared memory in the trial.
  Files in /dev/shm that the importer has mapped, and no server has, are left out of that lowest amount
  once they've been written to in the trial.
- The rest of the machine's shared memory, earlier or gained, counts as far as the servers' regions have
  room for it. It's charged to their stages in turn, each as far as its own regions have room, beginning
  with the largest region. A server that hides its regions has no such room, so of its earlier shared
  memory, only what one of its processes has touched is sure to count.
- A stage is saved under the path of its executable or script, or the name of its Python module or
  Java class. An executable's relative path begins where a script's would, and one that was found through
  `PATH` has just its name. If `PWD` leads to the process's folder through a link, the path keeps that link.
- A process keeps its stage wherever it moves, and so do its forks, until it calls exec or changes its
  command line.
- A program that's run for several steps is one stage, as with `osmium cat` and `osmium sort`.
- The forecast knows a stage by its file's name alone, so its folder may change between trials. But
  if some trial ran two files of that name, each goes by its path, which then has to stay the same.
- A stage that a finished trial never saw counts as 0 there.
- An extract's size is the bytes in its file.
- A forecast needs four sizes: three to fit a curve and one to hold back. Two sizes are distinct only
  if the larger is at least a quarter larger.
- A curve predicts a run if it's within the tolerance: 10% of the stage's peak, or 1% of the whole
  import's, or 1 MiB, whichever is most.
- All finished runs within a quarter of the largest size are held back, and a curve has to predict
  each. Once it has, it's fitted again to all the finished runs.
- A lower bound rules out any curve that falls short of it by more than the tolerance. Overlaps that
  it saw count too. If a stage's simplest curve falls short by less, that excess is taken to grow in
  proportion to the input, and is added to the top of the stage's range.
- A larger input is taken to need no less memory than a smaller one.
- A stage that looks flat gets a range that allows for linear growth within its noise, by README.md's
  formula or by a line that passes, whichever is higher. A lower bound's excess is added after that.
- It's taken to grow no faster, except as rule 8 needs. So a line plus a square raises its top too, if
  its peaks lie within 256 KiB of that curve and differ by over 10% and 8 MiB. A smaller or noisier rise
  is taken as flat. Finished trials that are set aside count towards that rise, if they all lie on the
  curve too.
- Any other stage's range also covers each power whose worst miss is within 256 KiB of the best
  remaining curve's, unless a trial rules it out. A line plus a square that meets the same test raises
  just the top, to 5% above it, however far away the full size is. A lower bound's excess is added
  after that.
- A curve's range is at least 5% each way, until it's raised to what was measured.
- A stage is `capped` if its top would be above its cap, or if no curve passes until it's cut off there.
  Its range then runs from the most that it took in a trial no larger than the full input, up to the
  cap, whatever a line plus a square or a lower bound would add.
- If one curve passes as it is, and another only when it's cut off at the cap, the stage keeps its row,
  unless that row's top is above the cap.
- In `--cap STAGE=SIZE`, the name ends at the last `=`.
- In the range's bottom, a stage that overlaps another adds no larger a share of its peak than it
  did in a held-back run. It adds more than it held then only as far as a curve predicts that amount.
- The dominant stage is the one whose simplest remaining curve is highest at the full size, even
  above 1 EiB. A curve is first cut off at its cap, and raised to what its stage took in a trial no
  larger than that. Any other stage whose range touches its range is named too.
- What a trial saw still counts once it's set aside, as rules 1, 2 and 12 need. The range is never below
  what it took, however it ended, its overlaps count towards the top, and a cap below it is refused.
  `--from-size` can therefore give a higher range than deleting those trials would.
- A lower bound that's set aside rules out no curve. But if it's above a stage's curve, its excess is
  still taken to grow in proportion to the input, even from a small extract.
- A stage that was seen only in trials that are set aside keeps its row, at what it took there, and can
  be capped. But there's no forecast if the other trials saw no stage at all.
- Without `--memory`, what a running server holds isn't free, even if it's in the forecast too.
- Sizes such as 80G are in powers of 1,024.
