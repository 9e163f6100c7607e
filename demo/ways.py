"""Holds 1 MiB for an extract of 1 MiB, and four times as much each time that the extract doubles."""
import os, sys, time

held = b"w" * (os.path.getsize(sys.argv[1]) ** 2 >> 20)
time.sleep(1)
