#!/usr/bin/env python3
"""Saves the built program's result where a simulated machine can't: through the shell's streams."""
import subprocess
from pathlib import Path

READINGS = "time,speed,direction\n2026-01-10 06:00,1.2,315\n2026-01-10 06:40,2.2,45\n"
Path("in.csv").write_text(READINGS)


def shell(command):
    return subprocess.run(command, shell=True, capture_output=True, encoding="utf-8", timeout=60)


for command in [
    '"$PROGRAM" -o in.csv < in.csv',
    'cat in.csv | "$PROGRAM" -o in.csv',
    '"$PROGRAM" in.csv -o /dev/stdout >> in.csv',
]:
    result = shell(command)
    assert Path("in.csv").read_text() == READINGS, f"{command} overwrote the readings"
    assert result.returncode == 2, result

picture = shell('"$PROGRAM" in.csv').stdout
assert picture.startswith("<svg")
for command in [
    '"$PROGRAM" in.csv -o /dev/stdout',
    '"$PROGRAM" in.csv -o /dev/stdout > printed.svg && cat printed.svg',
    'mkfifo pipe; timeout 30 cat pipe & "$PROGRAM" in.csv -o pipe',
    '"$PROGRAM" in.csv --table > old.svg; "$PROGRAM" -o old.svg < in.csv && cat old.svg',
    ': > empty; ln -s empty link; "$PROGRAM" in.csv -o link && cat empty',
]:
    result = shell(command)
    assert (result.returncode, result.stdout) == (0, picture), (command, result.stderr)

HISTORY = "vane,2026-01-10,16,\n"
Path("history.txt").write_text(HISTORY)
for command in [
    'ln -s history.txt soft; "$PROGRAM" in.csv --history history.txt -o soft',
    '"$PROGRAM" in.csv --history soft -o history.txt',
    '"$PROGRAM" in.csv --history /dev/stdin -o history.txt < history.txt',
    '"$PROGRAM" in.csv --history history.txt -o /dev/stdout >> history.txt',
]:
    result = shell(command)
    assert Path("history.txt").read_text() == HISTORY, f"{command} overwrote the history"
    assert result.returncode == 2, result

# None of these looks like readings to the program, and nothing shows which file fed a pipe.
for held, command in [
    (f"My station\n{READINGS}".encode(), 'tail -n +2 mine | "$PROGRAM" -o mine'),
    (READINGS.encode("utf-16"), '"$PROGRAM" in.csv -o mine'),
    (READINGS.replace("speed", "wind").encode(), '"$PROGRAM" in.csv -o mine'),
    (HISTORY.encode(), 'cat mine | "$PROGRAM" in.csv --history /dev/stdin -o mine'),
    (b"notes\n", 'ln -s mine also-mine; "$PROGRAM" in.csv -o also-mine'),
    (b"notes\n", '"$PROGRAM" in.csv -o mine >> mine'),
]:
    Path("mine").write_bytes(held)
    result = shell(command)
    assert Path("mine").read_bytes() == held, f"{command} overwrote {held}"
    assert result.returncode == 2 and "mine" in result.stderr, result

# A standard stream is added to and not replaced, even if it leads to a file of the owner's.
for command in [
    '"$PROGRAM" in.csv -o /dev/stdout >> log',
    '"$PROGRAM" in.csv -o /dev/stderr 2>> log',
    'ln -s /dev/stdout stream; "$PROGRAM" in.csv -o stream >> log',
    'ln -s log also-log; "$PROGRAM" in.csv -o also-log >> log',
]:
    Path("log").write_text("notes\n")
    result = shell(command)
    assert (result.returncode, Path("log").read_text()) == (0, f"notes\n{picture}"), result
