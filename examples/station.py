"""Prints made-up readings from a backyard station, to try windrose on.

usage: station.py [YEARS [SECONDS_BETWEEN_READINGS]]

The vane has 16 positions, and the logger writes more often when it's windy. The vane freezes each
January, a spider ties it up one summer, and the power fails for a few days each October.
"""
import math
import random
import sys
import time

years = int(sys.argv[1]) if len(sys.argv) > 1 else 3
interval = int(sys.argv[2]) if len(sys.argv) > 2 else 600
START = 1672531200  # 2023-01-01
DAY = 86400

# Each season's kinds of weather, as (degrees, metres a second, how common).
WEATHER = [
    [(230, 6.0, 5), (320, 4.5, 2), (60, 3.0, 1)],
    [(240, 4.0, 2), (50, 4.0, 4), (340, 3.0, 1)],
    [(170, 2.5, 4), (260, 2.5, 2), (80, 1.5, 1)],
    [(280, 4.5, 4), (200, 4.0, 3), (10, 2.5, 1)],
]

rng = random.Random(1)
now = next_weather = START
print("time,speed,direction")
while now < START + years * 365 * DAY:
    date = time.gmtime(now)
    if now >= next_weather:
        kinds = WEATHER[date.tm_mon % 12 // 3]
        heading, strength, _ = rng.choices(kinds, [kind[2] for kind in kinds])[0]
        next_weather = now + DAY * rng.uniform(0.3, 2)

    daylight = 1 - 0.35 * math.cos((date.tm_hour - 3) * math.tau / 24)
    speed = max(0, rng.weibullvariate(strength * daylight, 2.2) - 0.5)
    direction = round(rng.gauss(heading, 28) / 22.5) % 16 * 22.5
    if 18 <= date.tm_yday < 21 + date.tm_year % 4:
        direction = 337.5
    if date.tm_year == 2024 and 200 <= date.tm_yday < 221:
        direction = 112.5
    if not 285 <= date.tm_yday < 289:
        print(f"{time.strftime('%Y-%m-%d %H:%M:%S', date)},{speed:.1f},{int(direction)}")
    now += 1 + int(interval * rng.uniform(0.4, 1.6) * 3.5 / strength)
