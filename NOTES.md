# Notes

## Open questions about the spec
- **When are a stage's peaks "clearly" not flat?** With sizes far apart, and beside a far larger
  stage, even peaks that grow several times over can be named constant. To keep rule 8, a line plus a
  square raises such a stage's top too, if its peaks lie within 256 KiB of that curve and differ by
  over 10% and 8 MiB. A smaller or noisier rise that's named constant is still taken as flat.
- **Can rule 9 hold for forks that hide their shares?** Only for their shared memory. Nothing shows
  which of their private pages they still share since the fork, so each is charged for those in full.
- **What if the kernel doesn't count its kills for memory?** `measure` refuses to run, since it
  couldn't keep rule 10. That takes an unusual kernel, with no `oom_kill` in /proc/vmstat.

## Rules that must always hold
1. A trial that was stopped at the ceiling is only a lower bound. No curve is fitted to it or passes
   by matching it, the forecast is never below what it reached, and it isn't taken to have stopped
   growing there.
2. Stages are added together only if they were seen running at the same moment, and stages that
   were seen together are never left out of the top of the range.
3. There's no forecast from too few distinct sizes, or if some stage has no curve that predicts a
   run that the curve wasn't fitted to.
4. We're told that the map fits only if the whole range fits, and that it doesn't only if none of
   the range does.
5. Every process that the importer starts is watched, even one that detaches, and none is left
   running after its trial.
6. A saved trial is never lost, or mixed with those of another importer command.
7. A saved peak is never more than a sample showed, so a mapped file on disk never counts
   towards it.
8. When a stage's peaks lie exactly on a line plus a square, and clearly aren't flat, its top is never
   below that curve.
9. A shared page counts once, however many processes are touching it.
10. A run during which the kernel killed for memory is never saved as finished.

## Other rules
- A run whose importer fails, is killed by something else or wants the terminal isn't saved, and no
  further extract is tried. The importer's input is empty, and its output goes where mapfit's does.
- A run that the kernel's kill for memory has spoiled isn't cut short. If the importer then fails, the
  kill is given as the reason.
- A trial lasts until every process that the importer started has ended, however long that takes.
- Ctrl-C gives the importer 5 seconds to stop. Earlier trials are kept, and that one isn't.
- If a stage may have been over 10% and 8 MiB larger than any sample showed, the trial is only a
  lower bound. Between two samples, a process may have risen by as much as both its high-water mark
  and its page faults allow. A rise under 1 MiB is ignored. That goes for a small helper's spike too,
  so an importer with brief stages may need a shorter `--interval` before it gets a forecast.
- Faults that ended processes took after their last sample, or with none, count as such a rise, less
  1 MiB for each process that started or ended. They're put down to the largest stage that lost a
  process then, or else to an unknown stage of size 0.
- Between two trials, Ctrl-Z pauses mapfit as usual.
- A database server counts only if the importer starts it.
- A file in a tmpfs or a memfd counts only while it's mapped.
- Memory that's given back with MADV_FREE still counts, since using it again takes no fault.
- A forked process that hasn't called exec counts while it sleeps, or once it has run for 20 ms.
- Shared pages that a process takes up or lets go during a sample count only as far as the machine's
  gain since the trial began bears them out, or as one process's share does by itself. So does the
  shared memory of a process that hides its share, as a set-uid one does.
- Shared memory that the machine has gained during a trial, and that no running process has touched,
  counts as far as the importer's mapped regions of shared memory have room for it. It's charged to
  the first process that has mapped the largest.
- A stage is saved under the path of its executable or script, or the name of its Python module or
  Java class. A relative path begins at the `PWD` that it was started with, and an executable that
  was found through `PATH` has just its name. Inline code, and a script that overwrites its command
  line, count as their interpreter.
- A program that's run for several steps is one stage, as with `osmium cat` and `osmium sort`.
- The forecast knows a stage by its file's name alone, so its folder may change between trials. But
  if some trial ran two files of that name, each goes by its path, which then has to stay the same.
- A stage that a finished trial never saw counts as 0 there.
- An extract's size is the bytes in its file.
- A forecast needs four sizes: three to fit a curve and one to hold back. Two sizes are distinct only
  if the larger is at least a quarter larger.
- A curve predicts a run if it's within the tolerance: 10% of the stage's peak, or 1% of the whole
  import's, or 1 MiB, whichever is most.
- All finished runs within a quarter of the largest size are held back, and a curve has to predict
  each. Once it has, it's fitted again to all the finished runs.
- A lower bound rules out any curve that falls short of it by more than the tolerance. Overlaps that
  it saw count too. If a stage's simplest curve falls short by less, that excess is taken to grow in
  proportion to the input, and is added to the top of the stage's range.
- A larger input is taken to need no less memory than a smaller one.
- A stage that looks flat gets a range that allows for linear growth within its noise, and no faster,
  except as rule 8 needs.
- Any other stage's range also covers each power whose worst miss is within 256 KiB of the best
  remaining curve's, unless a trial rules it out. A line plus a square that meets the same test raises
  just the top, to 5% above it, however far away the full size is. A lower bound's excess is added
  after that.
- A curve's range is at least 5% each way, until it's raised to what was measured.
- In the range's bottom, a stage that overlaps another adds no larger a share of its peak than it
  did in a held-back run. It adds more than it held then only as far as a curve predicts that amount.
- The dominant stage is the one whose simplest remaining curve is highest at the full size, even
  above 1 EiB. A curve is first raised to what its stage took in a trial no larger than that. Any
  other stage whose range touches its range is named too.
- Sizes such as 80G are in powers of 1,024.
