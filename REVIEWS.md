# Reviews

## 2027-01-07, of commit 1dc87f8
**Tried, with nothing wrong.** `--from-size` at each of its edges, and with `--cap`. 4,000 generated
files, each forecast as it was, shuffled, with a cap, and with the small trials deleted: no panic, no
effect of order, and no range raised by a cap. Sizes up to 1023P, 2,000 stages, 2,000 overlaps a trial
(under 5 s), and odd names. A file of trials that's cut short, empty, behind a link, or written by eight
`measure`s at once. `nohup`, SIGTERM, a detached process at the ceiling, and a server that ends or whose
executable is replaced. **Not tried:** swap, a real kill for memory, another user, PostgreSQL.

### Bugs, worst first
Below, `N.pbf` is a file of N MiB, as from `truncate -s NM N.pbf`. None of these gave a warning.

**1. Shared memory is undercounted if the importer overwrites what its last run left.** This shm.py
makes a new cache in each run, keeps it mapped, and has workers fill it one after another:

    import mmap, os, sys, time
    n = os.path.getsize(sys.argv[1]) * 50
    f = open("/dev/shm/nodes", "w+b"); f.truncate(n); m = mmap.mmap(f.fileno(), n)
    for at in range(0, n, 5 << 20):
        if os.fork() == 0:
            m[at:at + (5 << 20)] = b"x" * (5 << 20); time.sleep(.06); os._exit(0)
        os.wait()
    time.sleep(.2)

    mapfit measure -t t.json -e 1.pbf -e 2.pbf -e 3.pbf -e 4.pbf -- python3 shm.py {extract}
    mapfit forecast -t t.json --full-size 40M --memory 512M

- Right: 57, 107, 157 and 207 MiB, and "will NOT fit". README.md counts the shared memory that a stage
  has mapped, and all of this was made during the trial. mapfit gives those peaks if the cache is
  deleted before each run, and 1.96 GiB for 40.pbf.
- Got: four finished trials of 57 MiB, "constant", a top of 63 MiB, and **"The whole map will fit."**
  Measuring 4.pbf once more gave a finished trial of 12.4 MiB.

**2. Different scripts are saved as one stage, so a flat one hides a growing one.** There are two ways.
In both, measure 1, 2, 4 and 8.pbf, and forecast with `--full-size 200M --memory 512M`.

(a) A shell script runs `./nodes.awk "$1"` and then `./ways.awk "$1"`. Each begins `#!/usr/bin/awk -f`:

    BEGIN { for (i = 0; i < 2000000; i++) a[i] = i; system("sleep 0.3") }
    BEGIN { ("stat -c %s " ARGV[1]) | getline n; for (i = 0; i < n / 8; i++) a[i] = i; system("sleep 0.3") }

- Right: stages nodes.awk and ways.awk, and "will NOT fit", since 200.pbf took 1.46 GiB. NOTES.md says
  that a stage is saved under the path of its script, and no page limits that to some languages.
- Got: one stage, "mawk constant 114 MiB to 119 MiB", and **"will fit"**. Two Tcl scripts were likewise
  saved as `tclsh8.6`.

(b) A Python driver calls `subprocess.run([sys.executable, "main.py", extract], cwd=step)` for the steps
`nodes` and `ways`. nodes/main.py holds 200 MiB for 0.3 s, and ways/main.py ten times the extract's size.

- Right: two stages, as `(cd nodes; python3 main.py)` gives, and "will NOT fit", since 200.pbf took
  1.97 GiB. NOTES.md does say that a path begins at `PWD`, but also that two files of one name are kept
  apart, and README.md says that a stage is one script.
- Got: one stage, "main.py constant 207 MiB to 217 MiB", and **"will fit"**. `env -C nodes` merges them
  too, under the path of a main.py that doesn't exist.

**3. A noisy flat stage sometimes gets no room for growth at all.** One stage finishes with 1000, 1010,
1020 and 1010 MiB on extracts of 100, 200, 400 and 800 MiB. Forecast with `--full-size 80G --memory 2G`.
- Right: a top of 1.78 GiB at the very least, which rises with the full size. NOTES.md says that a stage
  that looks flat "gets a range that allows for linear growth within its noise". The line 1006 MiB +
  size / 100 misses no run by more than the constant does, and reaches 1.78 GiB.
- Got: "1020 MiB to 1.04 GiB" and "will fit", and just the same for `--full-size 80T`. With 1020 as the
  last peak, the top is 9.00 GiB. For a true 1000 MiB + size / 80 (1.98 GiB in full) with 2% noise, 89 of
  1,000 simulated files got **"will fit"** in 1.5 GiB.

**4. An extract that's replaced before its turn is saved with its old size.** Start `measure` on 1, 2 and
4.pbf and an x.pbf of 8 MiB, with an importer that holds ten times its input. During the first trials,
move a file of 32 MiB over x.pbf, as a nightly download would.
- Right: a trial of 32 MiB, or a refusal. NOTES.md: "An extract's size is the bytes in its file."
- Got: "x.pbf (8.00 MiB): peak 327 MiB", saved as finished. That file then gives no forecast, though the
  importer is exactly linear.

**5. A server's shared memory can count twice as the importer unmaps it.** This one makes the gate fail
now and then. The machine has other shared memory, as from `head -c 300M /dev/zero > /dev/shm/other`.
The server is already running, as process PID:

    import mmap, time
    f = open("/dev/shm/cache", "w+b"); f.truncate(200 << 20)
    m = mmap.mmap(f.fileno(), 0); m[::4096] = b"x" * (200 << 8); time.sleep(60)

This client.py only reads the server's pages:

    import mmap, time
    f = open("/dev/shm/cache", "r+b")
    for _ in range(50):
        m = mmap.mmap(f.fileno(), 0); m[::4096]; time.sleep(.05); m.close()

    mapfit measure -t t.json -e 1.pbf --interval 1ms --watch PID -- python3 client.py {extract}

- Right: 214 MiB, which it gets if the client keeps the mapping. By rule 9, a page counts once even if
  the importer shares it with a server.
- Got: 311 to 314 MiB in every run, and about as much at the default interval. With `--ceiling 250M`,
  the importer was killed. With only 13 MiB of other shared memory, it got 226 MiB.
- test/measure.sh has this case with one mapping, under "A server's shared memory counts once", and
  failed with "peak 227 MiB". That test is right. Its case read too high in 3 of 100 runs, and in 8 of
  100 on a busy machine.

**6. A parent's memory counts twice while `posix_spawn` waits to open a named pipe.** A Python script holds
300 MiB, and calls `os.posix_spawn("/bin/cat", ["cat"], os.environ, file_actions=[(os.POSIX_SPAWN_OPEN, 0,
"fifo", os.O_RDONLY, 0)])`. The pipe's writer opens it half a second later.
- Right: 308 MiB, which it gets if cat opens the pipe itself. By rule 9, each page counts once.
- Got: a peak of 615 MiB.

### For the owner to decide
These follow README.md or NOTES.md, but could mislead a council. I saw each of them.
- **"Will fit" although every large trial missed its peak.** A program holds 100 MiB, and briefly half
  its input more. At `--interval 1s`, 1 to 8.pbf finished, and 200 and 400.pbf were "at least 100 MiB". For
  8G, which needs 4.1 GiB, the forecast was 100 to 105 MiB. Only the table of trials hints at trouble.
- **A stopped trial that's just above `--full-size` raises nothing.** With four trials of 1000 MiB, and
  one of 80.1 GiB stopped at 1090 MiB, 80G "will fit" in 1060M. If that extract is exactly 80 GiB, it
  "will NOT fit". Rule 1 says "never below what it reached", with no such exception.
- **A small lower bound can't really be set aside** (NOTES.md's second question). The ticket's six peaks,
  on extracts of 50 MiB to 3.13 GiB, give 119 to 123 MiB for 80G from 400M. Add a lower bound of 125 MiB on
  1 MiB, and the top is 587 GiB. The report doesn't say why, and only editing the file removes it.
- **A stage that only set-aside trials ran can dominate** (the first question). One that took 1.95 GiB
  there made the whole forecast 1.95 GiB, though every kept trial took 100 MiB.
- **A small exact bend is taken as flat.** Peaks that rose from 592 to 608 MiB on a line plus a square
  got a top of 34.4 GiB, at 1,000 times the size, where that curve is at 10 TiB.
- **One program that's run for two steps hides growth,** just as in bug 2. Steps of 200 MiB and of ten
  times the input got a top of 210 MiB, for an input that needs 1.95 GiB.
- **Some trials are saved as finished with too little.** A step that's killed inside `a | b` goes
  unnoticed. A file of 300 MiB in a tmpfs, not mapped, read as 228 KiB. A server that took 300 MiB just
  after its client had ended read as 7 MiB.
