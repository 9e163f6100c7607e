"""Builds an index of 32 times its input, and forks a brief worker for each batch, eight at a time."""
import os, sys

index = []
for batch in range(os.path.getsize(sys.argv[1]) >> 15):
    index.append(b"x" * (1 << 20))
    if batch >= 8: os.wait()
    if os.fork() == 0: sum(range(500000)); os._exit(0)
os._exit(0)
