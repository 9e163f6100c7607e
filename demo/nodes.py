"""Holds 10 bytes for each byte of the extract."""
import os, sys, time

held = b"n" * (10 * os.path.getsize(sys.argv[1]))
time.sleep(0.5)
