#!/usr/bin/env python3
"""Saves the built program's result where a simulated machine can't: through the shell's streams."""
import subprocess
from pathlib import Path

READINGS = "time,speed,direction\n2026-01-10 06:00,1.2,315\n2026-01-10 06:40,2.2,45\n"
Path("in.csv").write_text(READINGS)


def shell(command):
    return subprocess.run(command, shell=True, capture_output=True, encoding="utf-8", timeout=60)


for command in ['"$PROGRAM" -o in.csv < in.csv', 'cat in.csv | "$PROGRAM" -o in.csv']:
    result = shell(command)
    assert Path("in.csv").read_text() == READINGS, f"{command} overwrote the readings"
    assert result.returncode == 2, result

picture = shell('"$PROGRAM" in.csv').stdout
assert picture.startswith("<svg")
for command in [
    '"$PROGRAM" in.csv -o /dev/stdout',
    '"$PROGRAM" in.csv -o /dev/stdout > printed.svg && cat printed.svg',
    'mkfifo pipe; timeout 30 cat pipe & "$PROGRAM" in.csv -o pipe',
    'echo old > old.svg; "$PROGRAM" -o old.svg < in.csv && cat old.svg',
]:
    result = shell(command)
    assert (result.returncode, result.stdout) == (0, picture), (command, result.stderr)

HISTORY = "vane,2026-01-10,16,\n"
Path("history.txt").write_text(HISTORY)
for command in [
    'ln -s history.txt soft; "$PROGRAM" in.csv --history history.txt -o soft',
    '"$PROGRAM" in.csv --history soft -o history.txt',
    '"$PROGRAM" in.csv --history /dev/stdin -o history.txt < history.txt',
]:
    result = shell(command)
    assert Path("history.txt").read_text() == HISTORY, f"{command} overwrote the history"
    assert result.returncode == 2, result
