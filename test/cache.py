"""Empties the file $CACHE, keeps it mapped, and has workers fill it in turn with 50 times the input."""
import mmap, os, sys, time

size, part = os.path.getsize(sys.argv[1]) * 50, 5 << 20
file = open(os.environ["CACHE"], "w+b"); file.truncate(size); cache = mmap.mmap(file.fileno(), size)
for at in range(0, size, part):
    if os.fork() == 0:
        cache[at:at + part] = b"x" * part; time.sleep(.06); os._exit(0)
    os.wait()
time.sleep(.2)
