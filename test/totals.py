#!/usr/bin/env python3
"""Takes each sum in the built program, $PROGRAM, past 64 bits with readings that are all in range,
and expects the exact answer."""
import csv
import datetime
import os
import subprocess

# Every reading is of the most kWh that's allowed, in one minute. 1.54 million of them fill 64 bits.
MOST = 100_000
MONDAY = datetime.datetime(2026, 1, 5)


def write(name, header, rows):
    with open(name, "w") as file:
        file.writelines(f"{row}\n" for row in [header, *rows])


def write_readings(meter_count, minutes, sign):
    kwh = f"{MOST},0" if sign > 0 else f"0,{MOST}"
    times = [str(MONDAY + datetime.timedelta(minutes=minute)) for minute in minutes]
    rows = (f"M{meter},{time},1,{kwh}" for meter in range(meter_count) for time in times)
    write("readings", "meter,start,minutes,import_kwh,export_kwh", rows)


def connect(transformers):
    write("connections", "meter,transformer,from", (f"M{m},T{t}," for m, t in enumerate(transformers)))
    write("ratings", "transformer,season_start,kva", (f"T{t},01-01,1" for t in set(transformers)))


def league(*options):
    command = [os.environ["PROGRAM"], "readings", "-c", "connections", "-r", "ratings", *options]
    result = subprocess.run(command, capture_output=True, text=True)
    assert result.returncode == 0, result.stderr[-500:]
    return result.stdout


def expect_account(*counts):
    """Each count is of the readings' worth in one line of the energy account."""
    lines = league().split("Net energy")[1].splitlines()[1:5]
    assert [line.split()[-1] for line in lines] == [f"{count * MOST}.000" for count in counts], lines


def expect_steady_overload(meter_count, minutes, sign, interval):
    options = ["--interval", interval, "--sustain", "1m", "--power-factor", "0.1"]
    [row] = csv.DictReader(league("--csv", "league", *options).splitlines())
    kw = meter_count * MOST * 60
    assert row["peak_kw"] == f"{sign * kw}.00", row
    assert row["peak_loading_percent"] == f"{kw * 1000}.0", row
    tenths = -(-(kw * 10_000 - 1000) * minutes // 60)
    assert row["score"] == f"{tenths // 10}.{tenths % 10}", row
    assert row["reverse_kwh"] == f"{meter_count * minutes * MOST if sign < 0 else 0}.000", row


def many_meters_in_one_hour(sign):
    write_readings(26_000, range(60), sign)
    total = sign * 26_000 * 60
    connect([0] * 26_000)
    expect_steady_overload(26_000, 60, sign, "1h")
    expect_account(total, 0, 0, total)
    connect([])
    expect_account(total, 0, total, 0)


def many_meters_in_one_minute(sign):
    write_readings(160_000, [0], sign)
    connect([0] * 160_000)
    expect_steady_overload(160_000, 1, sign, "1m")


def one_meter_for_years(sign):
    write_readings(1, range(1_560_000), sign)
    connect([0])
    expect_steady_overload(1, 1_560_000, sign, "15m")
    connect([])
    expect_account(sign * 1_560_000, 0, sign * 1_560_000, 0)


def many_filled_gaps(sign):
    # The first hour of Monday fills that hour on each of the next ten weekdays.
    edges = [day * 1440 + minute for day in [1, 2, 3, 4, 7, 8, 9, 10, 11, 14] for minute in [-1, 60]]
    write_readings(2600, [*range(60), *edges], sign)
    for transformers in [[0] * 2600, range(2600)]:
        connect(transformers)
        expect_account(sign * 2600 * 80, sign * 2600 * 600, 0, sign * 2600 * 680)


for case in [many_meters_in_one_hour, many_meters_in_one_minute, one_meter_for_years, many_filled_gaps]:
    for sign in [1, -1]:
        case(sign)
