#!/usr/bin/env python3
"""Runs the built program on ten years of readings, and on the longest period that it can read."""
import csv
import os
import re
import subprocess
import sys
from datetime import datetime, timedelta
from pathlib import Path
from xml.etree import ElementTree


def windrose(arguments):
    command = [os.environ["PROGRAM"], *arguments.split()]
    return subprocess.check_output(command, encoding="utf-8", timeout=120)


def check_accounts(file, options, seconds=None):
    with open(file) as readings:
        times = [row["time"] for row in csv.DictReader(readings)]
    period = (datetime.fromisoformat(times[-1]) - datetime.fromisoformat(times[0])).total_seconds()
    tables = windrose(f"{file} --table {options}")
    accounts = re.findall(r"(\d+) s of petals \+ (\d+) s calm \+ (\d+) s excluded", tables)
    whole, *seasons = [sum(map(int, account)) for account in accounts]
    assert len(seasons) == 4 and whole == sum(seasons) == (seconds or period), accounts


def words_in_picture(arguments):
    picture = ElementTree.fromstring(windrose(arguments))
    return [text.text for text in picture.iter("{http://www.w3.org/2000/svg}text")]


station = Path(__file__).parent.parent / "examples" / "station.py"
with open("years.csv", "w") as out:
    subprocess.run([sys.executable, station, "10", "300"], stdout=out, check=True)

check_accounts("years.csv", "--sectors 36")
words = words_in_picture("years.csv --sectors 36")
assert any("16 vane positions shared among 36 sectors" in line for line in words), words

# Ten frosts and one spider, and no false alarms.
jams = [line[:10] for line in words if "stuck at" in line]
assert jams == sorted([f"{year}-01-18" for year in range(2023, 2033)] + ["2024-07-18"]), jams

# One year has just its own jams, and an hour inside one of them is still jammed.
year = "--from 2024-01-01 --to 2025-01-01"
check_accounts("years.csv", year, seconds=366 * 86_400)
jams = [line[:10] for line in words_in_picture(f"years.csv {year}") if "stuck at" in line]
assert jams == ["2024-01-18", "2024-07-18"], jams
hour = "--from 2024-01-19 --to 2024-01-19T01:00"
assert "jammed vane: 3600 s" in windrose(f"years.csv --table {hour}")

# Every kind of vane in turn, a skip every day, and a reason that's long and odd.
with open("history.txt", "wb") as out:
    for i in range(3650):
        day = (datetime(2023, 1, 1) + timedelta(i)).date()
        out.write(f"skip,{day} 06:00,{day} 06:10,oiled\n".encode())
        if i % 10 == 0:
            out.write(f"vane,{day},{4 + i // 10 % 357},{i % 360 - 179.75}\n".encode())
    out.write(b"skip,2023-01-01 06:00,2023-01-01 06:05," + b"]]><&\0\r\xff\xef\xbf\xbe" * 100_000)

check_accounts("years.csv", "--history history.txt --sectors 72")
words = words_in_picture("years.csv --history history.txt")
assert sum(line.endswith(", oiled") for line in words) == 3650
assert sum(" positions, turned " in line for line in words) == 365
assert words[words.index("Excluded: skipped time") + 1] == "2,190,000 s"

# A wind that creeps round by 2° a year, with strays. Each reading begins a stretch of its own that
# falls just short of the limit, and following them all would take far longer than the timeout.
with open("steady.csv", "w") as out:
    out.write("time,speed,direction\n")
    for i in range(1_000_000):
        degrees = (350 + i // 5 / 10_000 + (90 if i % 20 == 19 else 0)) % 360
        out.write(f"{1_400_000_000 + i * 300},3,{degrees:.4f}\n")

assert "Jammed at" not in windrose("steady.csv --table --jam 8000h")
assert windrose("steady.csv --table --jam 7900h").count("Jammed at") == 10

Path("ages.csv").write_text("time,speed,direction\n0001-01-01,500,359\n9998-12-31 23:59:59,0,0\n")
extremes = "--hold 99999999h --vane 4 --sectors 72"
check_accounts("ages.csv", extremes)
assert "500+" in words_in_picture(f"ages.csv {extremes}")

Path("ages.txt").write_text("vane,0000-01-01,7,180\nskip,9998-01-01,9999-12-31 23:59,worn out\n")
check_accounts("ages.csv", f"{extremes} --history ages.txt")
check_accounts("ages.csv", f"{extremes} --from 0000-01-01 --to 9999-12-31T23:59")
check_accounts("ages.csv", f"{extremes} --from 9998-12-31T23:59:58", seconds=1)
