#!/usr/bin/env python3
"""Runs the built program, $PROGRAM, on a large input and on extreme ones. An argument sets how many
meters the large one has, each with a year of quarter-hourly readings."""
import csv
import datetime
import os
import random
import subprocess
import sys

HEADER = "meter,start,minutes,import_kwh,export_kwh\n"


def write(name, lines):
    with open(name, "w") as file:
        file.writelines(lines)


def command(*options):
    return [os.environ["PROGRAM"], "readings", "-c", "connections", "-r", "ratings", *options]


def league(*options):
    return subprocess.run(command(*options), check=True, stdout=subprocess.PIPE, text=True).stdout


def sheet(name, *options):
    return list(csv.DictReader(league("--csv", name, *options).splitlines()))


def account_wh(report, label):
    line = next(line for line in report.splitlines() if line.startswith(label))
    return int(line.split()[-1].replace(".", ""))


def plan(*options):
    sizes = [1, 15, 25, 37.5, 50, 75, 100, 167, 100_000]
    write("sizes", ["size,season_start,kva\n"] + [f"{size},01-01,{size}\n" for size in sizes])
    return sheet("plan", "--sizes", "sizes", *options)


def a_year_of_readings(meter_count):
    rng = random.Random(1)
    new_year = datetime.datetime(2026, 1, 1)
    times = [new_year + datetime.timedelta(minutes=15 * n) for n in range(365 * 96)]
    total_wh = 0
    with open("readings", "w") as file:
        file.write(HEADER)
        for time in times:
            start = time.isoformat()
            for meter in range(meter_count):
                if rng.random() < 0.01:
                    continue
                used = rng.randrange(400) + (1800 if time.hour < 4 and meter % 3 == 0 else 0)
                sent = rng.randrange(1500) if 16 <= time.hour < 21 and meter % 4 == 0 else 0
                total_wh += used - sent
                file.write(f"M{meter},{start}Z,15,{used / 1000},{sent / 1000}\n")

    transformers = sorted({f"T{meter // 10}" for meter in range(meter_count)})
    write("connections", ["meter,transformer,from\n"] + [f"M{m},T{m // 10},\n" for m in range(meter_count)])
    write("ratings", ["transformer,season_start,kva\n"] + [f"{t},01-01,25\n" for t in transformers])

    for interval in ["1m", "15m", "1h"]:
        report = league("--interval", interval, "--max-gap", "0s", "-z", "America/Chicago")
        assert account_wh(report, "On the transformers") == total_wh, interval

    standings = sheet("league", "-z", "America/Chicago")
    assert sorted(row["transformer"] for row in standings) == transformers
    assert all(0.9 <= float(row["estimated_percent"]) <= 1.2 for row in standings)
    overloads = sum(int(row["overloads"]) for row in standings)
    assert overloads > 0 and len(sheet("peaks", "-z", "America/Chicago")) == overloads * 10

    # The homes' nightly load is 20 to 45 kW, so 99 kW more is too much for 100 kVA.
    remedies = plan("--cars", "99", "--charger", "1", "-z", "America/Chicago")
    assert [row["transformer"] for row in remedies] == [row["transformer"] for row in standings]
    assert all((row["advice"], row["room_after"]) == ("167 kVA", "99") for row in remedies)


def a_correction_for_every_reading():
    """Corrects the year of readings. One in a hundred doesn't match, and one is estimated."""
    total_wh = replaced = left_out = 0
    with open("readings") as readings, open("corrections", "w") as file:
        file.write(next(readings).strip() + ",quality\n")
        for number, (meter, start, _, used, sent) in enumerate(csv.reader(readings)):
            minutes = 10 if number % 100 == 0 else 15
            quality = "estimated" if number % 100 == 1 else "actual"
            file.write(f"{meter},{start},{minutes},3,0,{quality}\n")
            if (minutes, quality) == (15, "actual"):
                replaced += 1
                total_wh += 3000
            else:
                left_out += 1
                total_wh += round((float(used) - float(sent)) * 1000)

    result = subprocess.run(command("--corrections", "corrections"), check=True, capture_output=True, text=True)
    assert account_wh(result.stdout, "In the readings") == total_wh
    assert result.stderr.count("ignoring the correction") == left_out
    assert result.stderr.endswith(f"replaced {replaced:,} readings\n")


def a_misdated_reading_among_many_transformers():
    numbers = range(1000)
    day = [f"M{n},2026-07-14T{hour:02}:00,60,5,\n" for n in numbers for hour in range(24)]
    write("connections", ["meter,transformer,from\n"] + [f"M{n},T{n},\n" for n in numbers])
    write("ratings", ["transformer,season_start,kva\n"] + [f"T{n},01-01,25\n" for n in numbers])
    write("readings", [HEADER, *day])
    assert [row["advice"] for row in plan()] == ["keep"] * 1000

    write("readings", [HEADER, *day, "M7,1970-01-01,60,1,\n"])
    result = subprocess.run(command("--sizes", "sizes"), capture_output=True, text=True, timeout=20)
    assert result.returncode == 2 and "meter M7 at 1970-01-01" in result.stderr, result.stderr


def the_ends_of_every_range():
    write("connections", ["meter,transformer,from,until\n", "A,T,0001-01-01,9999-12-31\n"])
    write("ratings", ["transformer,season_start,kva\n", "T,02-29,1\n"])

    ends = [HEADER, "A,1970-01-01,1,100000,\n", "A,2099-12-31 23:59,527040,0,100000\n"]
    write("readings", ends)
    assert account_wh(league("--max-gap", "2000000h"), "On the transformers") == 0

    # A plan needs a period with no silence.
    write("readings", ends + [f"A,{year}-01-01,1,0,\n" for year in range(1972, 2100, 2)])
    [row] = plan("--cars", "99", "--charger", "1000", "--charging", "23:00-07:00")
    assert (row["advice"], row["room_after"]) == ("100000 kVA", "99"), row

    # One unbroken overload, as deep as the ranges allow, for 200,000 minutes.
    start = datetime.datetime(2026, 1, 1)
    minutes = (start + datetime.timedelta(minutes=n) for n in range(200_000))
    write("readings", [HEADER] + [f"A,{minute},1,100000,\n" for minute in minutes])
    [row] = sheet("league", "--interval", "1m", "--power-factor", "0.1")
    assert (row["overload"], row["peak_kw"]) == ("confirmed", "6000000.00"), row
    [row] = plan("--interval", "1m", "--power-factor", "0.1", "--cars", "99", "--charger", "1000")
    assert (row["room_now"], row["advice"]) == ("", "split"), row


def register_totals_in_place_of_usage():
    start = datetime.datetime(2026, 1, 1)
    times = [str(start + datetime.timedelta(minutes=15 * n)) for n in range(365 * 96)]
    write("readings", [HEADER] + [f"M{m},{time},15,99000,\n" for m in range(45) for time in times])
    write("connections", ["meter,transformer,from\n"] + [f"M{m},T{m % 2},\n" for m in range(45)])
    write("ratings", ["transformer,season_start,kva\n", "T0,01-01,25\n", "T1,01-01,25\n"])
    assert account_wh(league(), "On the transformers") == 45 * len(times) * 99_000_000


a_year_of_readings(int(sys.argv[1]) if len(sys.argv) > 1 else 30)
a_correction_for_every_reading()
a_misdated_reading_among_many_transformers()
the_ends_of_every_range()
register_totals_in_place_of_usage()
