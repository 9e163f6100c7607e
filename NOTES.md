# Notes

## Rules that must always hold
1. A trial that was stopped at the ceiling is only a lower bound. No curve is fitted to it or passes
   by matching it, the forecast is never below what it reached, and it isn't taken to have stopped
   growing there, unless a cap says so.
2. Stages are added together only if they were seen running at the same moment, and stages that
   were seen together are never left out of the top of the range.
3. There's no forecast from too few distinct sizes, or if some stage has no curve that predicts a
   run that the curve wasn't fitted to. A curve is first cut off at its stage's cap.
4. We're told that the map fits only if the whole range fits, and that it doesn't only if none of
   the range does.
5. Every process that the importer starts is watched, even one that detaches, and none is left
   running after its trial.
6. A saved trial is never lost, changed by a forecast, or mixed with those of another importer command
   or other servers.
7. A saved peak is never more than a sample showed, so a mapped file on disk never counts
   towards it.
8. Unless its cap forbids it, a stage's top always has room for the growth that its peaks hint at. If
   they lie exactly on a line plus a square, and clearly aren't flat, it's never below that curve. If
   they're flat but vary, it leaves them room to grow.
9. Each process and shared page counts once, however many processes are touching it, and even if it's
   watched twice, is being unmapped, or is shared by the importer and a server. But a fork that hides its
   shares is charged in full for its private pages, since nothing shows which of them it still shares.
10. A run is never saved as finished if, during it, the kernel killed for memory or a process that was
    given to `--watch` ended, even one whose number is reused.
11. A watched server is never signalled or waited for, however a trial ends.
12. A cap never raises a range, or contradicts a trial.
13. A report always says how many trials were set aside, if any were.
14. Workers that come and go never hide memory that their parent holds.

## Other rules
These are the ones that README.md doesn't give.

### Running a trial
- A run whose importer fails, is killed by something else or wants the terminal isn't saved, and no
  further extract is tried. The importer's input is empty, and its output goes where mapfit's does.
- A run that a kill for memory or a watched process's end has spoiled isn't cut short. If the importer
  then fails, that is given as the reason, and a kill is named first. No trial is started once a watched
  process has ended.
- `measure` refuses to run on a kernel with no `oom_kill` in /proc/vmstat, since it couldn't keep rule 10.
- A trial lasts until every process that the importer started has ended, however long that takes.
- Ctrl-C gives the importer 5 seconds to stop. Earlier trials are kept, and that one isn't. Ctrl-Z during a
  trial gets a message, and between two it pauses mapfit.
- An extract's size is the bytes in its file.
- A file with no trials takes any command and any servers.
- `--watch` takes a running process's number, and refuses mapfit's or an ancestor's. A zombie's, or a
  thread's own, is "no process".
- A server's descendant that has been seen once is watched until it ends, even if it loses its parent.
- The warning about a server that hides its shares comes once for each `measure`, however many do.

### Naming a stage
- A stage is saved under the path of its executable or script, or the name of its Python module or Java
  class. An executable that was found through `PATH` has just its name.
- A script that's handed to an unknown interpreter is still its own stage if it's executable, and its `#!`
  line gives that same command.
- A relative path begins at the folder that the process is in when it's first seen, if the file is there,
  and otherwise at the `PWD` that it was started with. If `PWD` leads to that folder through a link, the
  path keeps the link.
- A process keeps its stage wherever it moves, and so do its forks, until it calls exec or changes its
  command line.
- The forecast knows a stage by its file's name alone, so its folder may change between trials. But
  if some trial ran two files of that name, each goes by its path, which then has to stay the same.

### Charging memory
- A file in a tmpfs or a memfd counts even if its mapping is private.
- Memory that's given back with MADV_FREE still counts, since using it again takes no fault.
- A forked process that hasn't called exec counts while it sleeps, or once it has run for 20 ms.
- Private pages that forks have in common are charged to the eldest that's sure to have them. Together,
  a program and its forks count as no less than the sum of their shares, or than any one of them holds.
  What a fork is seen to gain, or to have to itself, is added to what its elders hold. What it took before
  its first sample, or in place of inherited pages, isn't seen as such while it has brief workers.
- The shared memory that counts is never less than any one process has touched and still has mapped,
  even if a program that isn't watched has those pages too.
- Shared pages that a process takes up or lets go during a sample count only as far as the machine's
  gain in the trial bears them out, or as one process's share does by itself. So does the shared memory
  of a process that hides its share. A process that takes faults during a sample may have let go and taken
  up 16 pages for each, in regions that others map too.
- A server's page can count twice only if the importer unmaps it and maps it again within one sample, either
  in a tmpfs other than /dev/shm or before any sample has found it mapped.
- Shared memory that the machine has gained during a trial, and that no running process has touched,
  counts as far as the importer's mapped regions have room for it. It's charged to the first process that
  has mapped the largest. The gain is counted from the lowest that a sample has found the machine's shared
  memory in the trial, less the files in /dev/shm that only the importer has mapped, once they're written to.
- The rest of the machine's shared memory is charged to the servers' stages in turn, each as far as its own
  regions have room, beginning with the largest region. A server that hides its regions has no such room,
  so of its earlier shared memory, only what one of its processes has touched is sure to count.

### Missed peaks
- Between two samples, a process may have risen by as much as both its high-water mark and its page faults
  allow. A rise under 1 MiB is ignored. A small helper's spike counts too, so an importer with brief stages
  may need a shorter `--interval` before it gets a forecast.
- Faults that ended processes took after their last sample, or with none, count as such a rise, less
  1 MiB for each process that started or ended on the machine. They're put down to the largest stage that
  lost a process then, or else to an unknown stage of size 0. The importer's and the servers' are kept
  apart, and those of a process that's never waited for are lost.
- A server's spike from before a trial never makes a lower bound by itself. But below its old high-water
  mark, taking and freeing memory many times between two samples does, since it could be a real spike.

### Forecasting
- `forecast` refuses a `--full-size` that's smaller than every extract, and a `--from-size` that's above
  `--full-size` or leaves none of the file's trials. It also refuses a cap that names no stage or comes twice.
- In `--cap STAGE=SIZE`, the name ends at the last `=`. The report lists every cap that it was given.
- A stage that a finished trial never saw counts as 0 there.
- A larger input is taken to need no less memory than a smaller one.
- A curve predicts a run if it's within the tolerance: 10% of the stage's peak, or 1% of the whole
  import's, or 1 MiB, whichever is most. A lower bound rules out a curve that falls short of it by more.
- All finished runs within a quarter of the largest size are held back, and a curve has to predict
  each. Once it has, it's fitted again to all the finished runs.
- A stage that looks flat is taken to grow no faster than README.md's formula or a line that passes,
  whichever is higher. But its peaks follow a line plus a square clearly, as rule 8 needs, if they lie within
  256 KiB of it and differ by over 10% and 8 MiB. Finished trials that are set aside count towards that
  rise, if they all lie on the curve too.
- A curve explains the runs as well as those that remain if its worst miss is within 256 KiB of the best of
  theirs. Unless a stage looks flat, its range covers each such power that no trial rules out.
- A lower bound's excess is added to a stage's top last. Nothing else widens its range.
- If one curve passes as it is, and another only when it's cut off at the cap, the stage keeps its row,
  unless that row's top is above the cap.
- In the range's bottom, a stage that overlaps another adds no larger a share of its peak than it
  did in a held-back run. It adds more than it held then only as far as a curve predicts that amount.
  Trials that are set aside have no say in this, and the bottom is never below any one stage's.
- To find the dominant stage, each curve is first cut off at its cap, and raised to what its stage took on
  an extract no larger than the full input. Heights are compared even above 1 EiB. Any other stage whose
  top reaches the dominant one's bottom is named too.
- A stage that was seen only in trials that are set aside keeps its row, at what it took there, and can
  be capped.
