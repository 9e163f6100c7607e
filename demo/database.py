"""Holds 40 MiB until its input ends, whatever the extract."""
import sys

held = b"d" * (40 << 20)
sys.stdin.read()
