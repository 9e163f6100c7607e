"""A stand-in for a database, which runs each line of Python that's written to the named pipe."""
import mmap, os, signal, threading, time

def note(number, _):
    with open("signals", "a") as signals: print(number, file=signals)

def in_worker(work):
    if os.fork() == 0:
        work(); os._exit(0)

def hold(size, seconds):
    held = b"x" * (size << 20); time.sleep(seconds)

for name in "HUP INT QUIT TERM TSTP CONT".split(): signal.signal(getattr(signal, "SIG" + name), note)
signal.alarm(120)
with open("requests", "r+b", buffering=0) as requests:
    for line in requests: exec(line)
