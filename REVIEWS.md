# Reviews
Fixed since: the first review's bugs 1, 2, 3 and 5, and the second's bug 1. The others remain.

## 2027-01-07, of commit 1dc87f8
**Tried, with nothing wrong.** `--from-size` at each of its edges, and with `--cap`. 4,000 generated
files, each forecast as it was, shuffled, with a cap, and with the small trials deleted: no panic, no
effect of order, and no range raised by a cap. Sizes up to 1023P, 2,000 stages, 2,000 overlaps a trial
(under 5 s), and odd names. A file of trials that's cut short, empty, behind a link, or written by eight
`measure`s at once. `nohup`, SIGTERM, a detached process at the ceiling, and a server that ends or whose
executable is replaced. **Not tried:** swap, a real kill for memory, another user, PostgreSQL.

### Bugs, worst first
Below, `N.pbf` is a file of N MiB, as from `truncate -s NM N.pbf`. None of these gave a warning.

**1. Shared memory is undercounted if the importer overwrites what its last run left.** This shm.py
makes a new cache in each run, keeps it mapped, and has workers fill it one after another:

    import mmap, os, sys, time
    n = os.path.getsize(sys.argv[1]) * 50
    f = open("/dev/shm/nodes", "w+b"); f.truncate(n); m = mmap.mmap(f.fileno(), n)
    for at in range(0, n, 5 << 20):
        if os.fork() == 0:
            m[at:at + (5 << 20)] = b"x" * (5 << 20); time.sleep(.06); os._exit(0)
        os.wait()
    time.sleep(.2)

    mapfit measure -t t.json -e 1.pbf -e 2.pbf -e 3.pbf -e 4.pbf -- python3 shm.py {extract}
    mapfit forecast -t t.json --full-size 40M --memory 512M

- Right: 57, 107, 157 and 207 MiB, and "will NOT fit". README.md counts the shared memory that a stage
  has mapped, and all of this was made during the trial. mapfit gives those peaks if the cache is
  deleted before each run, and 1.96 GiB for 40.pbf.
- Got: four finished trials of 57 MiB, "constant", a top of 63 MiB, and **"The whole map will fit."**
  Measuring 4.pbf once more gave a finished trial of 12.4 MiB.

**2. Different scripts are saved as one stage, so a flat one hides a growing one.** There are two ways.
In both, measure 1, 2, 4 and 8.pbf, and forecast with `--full-size 200M --memory 512M`.

(a) A shell script runs `./nodes.awk "$1"` and then `./ways.awk "$1"`. Each begins `#!/usr/bin/awk -f`:

    BEGIN { for (i = 0; i < 2000000; i++) a[i] = i; system("sleep 0.3") }
    BEGIN { ("stat -c %s " ARGV[1]) | getline n; for (i = 0; i < n / 8; i++) a[i] = i; system("sleep 0.3") }

- Right: stages nodes.awk and ways.awk, and "will NOT fit", since 200.pbf took 1.46 GiB. NOTES.md says
  that a stage is saved under the path of its script, and no page limits that to some languages.
- Got: one stage, "mawk constant 114 MiB to 119 MiB", and **"will fit"**. Two Tcl scripts were likewise
  saved as `tclsh8.6`.

(b) A Python driver calls `subprocess.run([sys.executable, "main.py", extract], cwd=step)` for the steps
`nodes` and `ways`. nodes/main.py holds 200 MiB for 0.3 s, and ways/main.py ten times the extract's size.

- Right: two stages, as `(cd nodes; python3 main.py)` gives, and "will NOT fit", since 200.pbf took
  1.97 GiB. NOTES.md does say that a path begins at `PWD`, but also that two files of one name are kept
  apart, and README.md says that a stage is one script.
- Got: one stage, "main.py constant 207 MiB to 217 MiB", and **"will fit"**. `env -C nodes` merges them
  too, under the path of a main.py that doesn't exist.

**3. A noisy flat stage sometimes gets no room for growth at all.** One stage finishes with 1000, 1010,
1020 and 1010 MiB on extracts of 100, 200, 400 and 800 MiB. Forecast with `--full-size 80G --memory 2G`.
- Right: a top of 1.78 GiB at the very least, which rises with the full size. NOTES.md says that a stage
  that looks flat "gets a range that allows for linear growth within its noise". The line 1006 MiB +
  size / 100 misses no run by more than the constant does, and reaches 1.78 GiB.
- Got: "1020 MiB to 1.04 GiB" and "will fit", and just the same for `--full-size 80T`. With 1020 as the
  last peak, the top is 9.00 GiB. For a true 1000 MiB + size / 80 (1.98 GiB in full) with 2% noise, 89 of
  1,000 simulated files got **"will fit"** in 1.5 GiB.

**4. An extract that's replaced before its turn is saved with its old size.** Start `measure` on 1, 2 and
4.pbf and an x.pbf of 8 MiB, with an importer that holds ten times its input. During the first trials,
move a file of 32 MiB over x.pbf, as a nightly download would.
- Right: a trial of 32 MiB, or a refusal. NOTES.md: "An extract's size is the bytes in its file."
- Got: "x.pbf (8.00 MiB): peak 327 MiB", saved as finished. That file then gives no forecast, though the
  importer is exactly linear.

**5. A server's shared memory can count twice as the importer unmaps it.** This one makes the gate fail
now and then. The machine has other shared memory, as from `head -c 300M /dev/zero > /dev/shm/other`.
The server is already running, as process PID:

    import mmap, time
    f = open("/dev/shm/cache", "w+b"); f.truncate(200 << 20)
    m = mmap.mmap(f.fileno(), 0); m[::4096] = b"x" * (200 << 8); time.sleep(60)

This client.py only reads the server's pages:

    import mmap, time
    f = open("/dev/shm/cache", "r+b")
    for _ in range(50):
        m = mmap.mmap(f.fileno(), 0); m[::4096]; time.sleep(.05); m.close()

    mapfit measure -t t.json -e 1.pbf --interval 1ms --watch PID -- python3 client.py {extract}

- Right: 214 MiB, which it gets if the client keeps the mapping. By rule 9, a page counts once even if
  the importer shares it with a server.
- Got: 311 to 314 MiB in every run, and about as much at the default interval. With `--ceiling 250M`,
  the importer was killed. With only 13 MiB of other shared memory, it got 226 MiB.
- test/measure.sh has this case with one mapping, under "A server's shared memory counts once", and
  failed with "peak 227 MiB". That test is right. Its case read too high in 3 of 100 runs, and in 8 of
  100 on a busy machine.

**6. A parent's memory counts twice while `posix_spawn` waits to open a named pipe.** A Python script holds
300 MiB, and calls `os.posix_spawn("/bin/cat", ["cat"], os.environ, file_actions=[(os.POSIX_SPAWN_OPEN, 0,
"fifo", os.O_RDONLY, 0)])`. The pipe's writer opens it half a second later.
- Right: 308 MiB, which it gets if cat opens the pipe itself. By rule 9, each page counts once.
- Got: a peak of 615 MiB.

### For the owner to decide
These follow README.md or NOTES.md, but could mislead a council. I saw each of them.
- **"Will fit" although every large trial missed its peak.** A program holds 100 MiB, and briefly half
  its input more. At `--interval 1s`, 1 to 8.pbf finished, and 200 and 400.pbf were "at least 100 MiB". For
  8G, which needs 4.1 GiB, the forecast was 100 to 105 MiB. Only the table of trials hints at trouble.
- **A stopped trial that's just above `--full-size` raises nothing.** With four trials of 1000 MiB, and
  one of 80.1 GiB stopped at 1090 MiB, 80G "will fit" in 1060M. If that extract is exactly 80 GiB, it
  "will NOT fit". Rule 1 says "never below what it reached", with no such exception.
- **A small lower bound can't really be set aside** (NOTES.md's second question). The ticket's six peaks,
  on extracts of 50 MiB to 3.13 GiB, give 119 to 123 MiB for 80G from 400M. Add a lower bound of 125 MiB on
  1 MiB, and the top is 587 GiB. The report doesn't say why, and only editing the file removes it.
- **A stage that only set-aside trials ran can dominate** (the first question). One that took 1.95 GiB
  there made the whole forecast 1.95 GiB, though every kept trial took 100 MiB.
- **A small exact bend is taken as flat.** Peaks that rose from 592 to 608 MiB on a line plus a square
  got a top of 34.4 GiB, at 1,000 times the size, where that curve is at 10 TiB.
- **One program that's run for two steps hides growth,** just as in bug 2. Steps of 200 MiB and of ten
  times the input got a top of 210 MiB, for an input that needs 1.95 GiB.
- **Some trials are saved as finished with too little.** A step that's killed inside `a | b` goes
  unnoticed. A file of 300 MiB in a tmpfs, not mapped, read as 228 KiB. A server that took 300 MiB just
  after its client had ended read as 7 MiB.

## 2027-01-08, of commit 861799d
The code is as it was for the review above, so its bugs remain, and aren't repeated here.

**Tried, with nothing wrong.** Forecasts against a real run on four times the input: `sqlite3` was inside
its range, and `sort` 3% below its bottom. 25 s of threads that start, end and call exec, at
`--interval 1ms`. An importer that calls `kill 0`, and SIGKILL for mapfit's whole group. The importer's
variables, limits and signals. Arguments that aren't UTF-8, an extract named `-x.pbf`, 16 ways to write a
size, impossible numbers for `--watch`, and a file of trials that's piped in, huge or has its own mode.
**Not tried:** swap, a real kill for memory, another user, PostgreSQL, a mapped file in a tmpfs other
than /dev/shm.

### Bugs, worst first
`N.pbf` is as above. None of these gave a warning.

**1. Half or more of a stage's memory is missed while it forks short-lived workers.** This batch.py builds
an index of 32 times its input, and forks a worker for each batch, eight at a time:

    import os, sys
    index = []
    for i in range(os.path.getsize(sys.argv[1]) >> 15):
        index.append(b"x" * (1 << 20))
        if i >= 8: os.wait()
        if os.fork() == 0: sum(range(500000)); os._exit(0)
    os._exit(0)

    mapfit measure -t t.json -e 4.pbf -e 8.pbf -e 16.pbf -e 32.pbf -- python3 batch.py {extract}
    mapfit forecast -t t.json --full-size 100M --memory 2560M

- Right: at least 128, 256, 512 and 1024 MiB, which the index alone takes, and "will NOT fit", since
  100.pbf took 3.14 GiB by `time`. By rule 9, each page counts once. With workers that sleep for 0.2 s
  instead, mapfit gave 133, 261 and 518 MiB for the first three.
- Got: finished trials of 52, 120, 253 and 514 MiB, "1.43 GiB to 1.81 GiB", and **"The whole map will
  fit."** That was the verdict in 5 of 6 runs, and the other had no forecast. `--interval 1ms` is no better.
- The ceiling doesn't hold either. With `--ceiling 700M`, 32.pbf took over 1 GiB and finished, 3 times in 3.

**2. A peak is missed, and the trial saved as finished, when a worker hands its result to its parent.**
Both hold the data until the worker ends. This is hand.py:

    import os, sys, time
    n = os.path.getsize(sys.argv[1]) * 25
    r, w = os.pipe()
    if os.fork() == 0:
        part = b"x" * n; time.sleep(1.3); open(w, "wb").write(part); os._exit(0)
    part = open(r, "rb").read(n); os.wait(); time.sleep(1.3)

    mapfit measure -t t.json -e 1.pbf -e 2.pbf -e 4.pbf -e 8.pbf --interval 1s -- python3 hand.py {extract}
    mapfit forecast -t t.json --full-size 40M --memory 1536M

- Right: lower bounds, or else 51, 103, 201 and 402 MiB, as at `--interval 1ms`. 40.pbf took 1.94 GiB.
  NOTES.md says that a trial is only a lower bound if a stage may have been over 10% and 8 MiB larger than
  any sample showed, and this isn't among the misses that README.md lists.
- Got: finished trials of 28, 53, 103 and 203 MiB, a top of 1.03 GiB, and **"will fit"**, 4 times in 4. At
  the default interval, 1.pbf finished with 28 to 35 MiB in 5 of 8 runs.

**3. Java programs that share a file of options are saved as one stage, named after that file.** The
file `opts` holds `-Xmx4g -cp .`. Class Nodes fills 200 MiB for 0.3 s, and Ways ten times its input.

    mapfit measure -t t.json -e 1.pbf -e 2.pbf -e 4.pbf -e 8.pbf -- \
      sh -c 'java @opts Nodes; java @opts Ways {extract}'
    mapfit forecast -t t.json --full-size 200M --memory 1G

- Right: stages Nodes and Ways, and "will NOT fit", as with the options written out. 200.pbf took 2.02 GiB.
  NOTES.md says that a stage is saved under the name of its Java class.
- Got: one stage, "@opts constant 225 MiB to 239 MiB", and **"will fit"**.
- Likewise, `node --unhandled-rejections strict a.js` was saved as a script named `strict`, and
  `node --disable-warning X a.js` as `X`.

**4. One program is sometimes saved under two names, which can cost the forecast.** This script runs a
program from a new folder in each trial. Measure 1, 2, 4 and 8.pbf with `--interval 1ms`, and forecast 80M.

    #!/bin/sh
    d=$(mktemp -d); cp /bin/dd $d/tile
    for i in $(seq 2000); do $d/tile if=/dev/null status=none; done
    $d/tile if=/dev/zero bs=$(($(stat -c %s $1) * 10)) count=1 status=none | sleep 0.3
    rm -r $d

- Right: "tile linear 760 MiB to 840 MiB", as the other runs gave. NOTES.md lets a stage's folder change
  between trials, unless one of them ran two files of that name, and none did.
- Got: "No forecast" in 5 of 13 runs. In the one that I looked into, a trial had a nearly empty stage
  `tile` beside `$d/tile`, so each folder's copy became a stage of its own. More trials in that file can't
  mend it. A script that ran `perl tiny.pl` and `/usr/bin/true` in a loop got extra stages `perl` and
  `true`. I didn't see this in 3 runs at the default interval.

**5. A run whose importer failed is saved, with exit code 0, if what it left running reaches the ceiling.**
hold.py takes 200 MiB for a second.

    mapfit measure -t t.json -e 1.pbf --ceiling 100M -- sh -c '(sleep .5; python3 hold.py) & exit 3 # {extract}'

- Right: "the importer failed with exit code 3", exit code 1 and no trial, as with no `--ceiling`.
  README.md says that it exits with 1 if the importer fails, and NOTES.md that such a run isn't saved.
- Got: "the importer has exited", a saved trial of "at least 143 MiB", exit code 0, and no word of the failure.

### For the owner to decide
These follow README.md or NOTES.md, or neither speaks of them. I saw each of them.
- **Extracts that double in size hide an array that doubles.** README.md's example uses such sizes. A C++
  vector took 128, 256, 511 and 1022 MiB for 4 to 32.pbf, a perfect line. For 43M, the top was 1.41 GiB, and
  it "will fit" in 1792M. It took 2.00 GiB. Hash tables grow in such steps too.
- **Workers from Python's `multiprocessing` in `spawn` mode count as inline code.** Those of nodes.py
  (200 MiB) and ways.py (ten times the input) became one flat stage, `python3.11`. The top was 229 MiB, for
  an input that took 1.97 GiB. Both scripts have rows of their own, so nothing looks amiss.
- **A brief, tiny helper can set the top.** Beside a flat stage of 503 MiB, one sample caught
  `python3 -c 'print(1)'` at 2.7 MiB. At 1,024 times the size, that stage's top was 9.34 GiB. In 25 runs, the
  whole top was never below 6.3 GiB, and 8G was "too close to call" in 21.
- **Many forks make the ceiling late.** With 64 forks of a 2 GiB process, `--ceiling 3G` stopped the
  importer only at 4.1 GiB. That's well beyond the tenth that the default ceiling leaves.
- **Page tables aren't counted,** and README.md doesn't list them as unseen. 128 forks of a 1 GiB process
  read as 1.02 GiB, while their tables took 263 MiB more. That grows with the input.
- **Forgetting one of two servers of the same name isn't refused.** Trials of 405 MiB, watching both, and
  103 MiB, watching one, went into the same file.
- **The importer doesn't get mapfit's other open files,** so `-- cat <(echo hi) {extract}` fails.
- **A forecast's time grows with the square of the overlaps.** With 16 programs, a largest trial of 8,000
  different sets took 6 s, and one of 20,000 took 34 s. Those files were generated.
