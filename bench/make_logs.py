#!/usr/bin/env python3
"""Writes the logs that README.md's times are for: 1,000 half-hour trips, about 2.2 GB in all.

usage: bench/make_logs.py FOLDER
"""
import random
import sys
from pathlib import Path

ROWS, TRIPS, COPIES = 18_000, 100, 10
CONDITIONS = [(780, 22), (1050, 66), (1900, 35), (2100, 74), (2800, 25), (3600, 85)]

SHORT_NAMES = [
    "Time (s)", "Engine RPM", "Engine Load (%)", "Coolant (°C)", "Fuel Status",
    "STFT B1", "LTFT B1", "STFT B2", "LTFT B2",
]

LONG_NAMES = [
    "Device Time", "Longitude", "Latitude", "GPS Speed (Meters/second)", "Altitude (m)", "Bearing",
    "Engine RPM (rpm)", "Vehicle Speed (km/h)", "Calculated Engine Load Value (%)",
    "Absolute Throttle Position (%)", "Engine Coolant Temperature (°F)",
    "Intake Air Temperature (°F)", "Mass Air Flow Rate (g/s)", "Intake Manifold Pressure (kPa)",
    "Fuel System 1 Status", "Short Term Fuel Trim Bank 1 (%)", "Long Term Fuel Trim Bank 1 (%)",
    "Short Term Fuel Trim Bank 2 (%)", "Long Term Fuel Trim Bank 2 (%)", "Timing Advance (°)",
    "O2 Bank 1 Sensor 1 (V)", "O2 Bank 1 Sensor 2 (V)", "O2 Bank 2 Sensor 1 (V)",
    "O2 Bank 2 Sensor 2 (V)", "Commanded Equivalence Ratio", "Fuel Level (%)",
    "Barometric Pressure (kPa)", "Control Module Voltage (V)", "Ambient Air Temperature (°F)",
    "Run Time Since Engine Start (s)",
]

STATUS_WORDS = {
    1: "Open loop due to insufficient engine temperature",
    2: "Closed loop using oxygen sensor",
    4: "Open loop due to engine load",
}


def moments(rng):
    """Yields the rpm, load, coolant temperature, fuel status and four trims for each row."""
    coolant, stay = rng.uniform(-8, 25), 0
    for _ in range(ROWS):
        if stay == 0:
            (rpm, load), stay = rng.choice(CONDITIONS), rng.randint(30, 600)
        stay -= 1
        coolant = min(coolant + 0.022, 90 + rng.uniform(-1, 2))
        status = 1 if coolant < 15 else 4 if rng.random() < 0.02 else 2
        long_term = 9000 / rpm
        trims = [rng.gauss(0, 4), long_term, rng.gauss(0, 4), long_term - 1]
        steps = [round(trim * 1.28) / 1.28 for trim in trims]  # OBD-II counts in 128ths.
        yield rpm + rng.gauss(0, 90), max(load + rng.gauss(0, 5), 0), coolant, status, steps


def with_gap(rng, fields, columns, blanks):
    if rng.random() < 0.03:
        fields[rng.choice(columns)] = rng.choice(blanks)
    return fields


def short_rows(rng):
    yield SHORT_NAMES
    for row, (rpm, load, coolant, status, trims) in enumerate(moments(rng)):
        fields = [f"{row / 10:.1f}", f"{rpm:.0f}", f"{load:.1f}", f"{coolant:.0f}", str(status)]
        yield with_gap(rng, fields + [f"{trim:.1f}" for trim in trims], range(1, 9), ["", "-"])


def long_rows(rng):
    yield LONG_NAMES
    for row, (rpm, load, coolant, status, trims) in enumerate(moments(rng)):
        fields = [
            f"2026-03-14 08:{row // 600:02}:{row % 600 / 10:06.3f}", f"{-122.3 + row / 1e5:.6f}",
            f"{47.6 + row / 3e5:.6f}", f"{rpm / 130:.2f}", f"{rng.uniform(80, 120):.1f}",
            f"{rng.uniform(0, 360):.1f}", f"{round(rpm * 4) / 4:.2f}", f"{rpm / 36:.0f}",
            f"{load:.2f}", f"{load * 0.8:.2f}", f"{coolant * 1.8 + 32:.1f}", "77.0",
            f"{rpm * load / 5000:.2f}", f"{20 + load * 0.8:.0f}", STATUS_WORDS[status],
            *(f"{trim:.5f}" for trim in trims), f"{rng.uniform(-5, 35):.1f}",
            *(f"{rng.random():.3f}" for _ in range(5)), "63.14", "101",
            f"{rng.uniform(13.8, 14.4):.2f}", "59.0", str(row // 10),
        ]
        yield with_gap(rng, fields, [6, 8, 10, 14, 15, 16, 17, 18], ["", "-", "N/A", "NaN"])


def trip(number):
    rng = random.Random(number)
    if number % 2 == 0:
        return "".join(",".join(row) + "\n" for row in short_rows(rng))
    if number % 10 != 9:
        return "".join(",".join(row) + "\r\n" for row in long_rows(rng))
    return "".join('"' + '";"'.join(row).replace(".", ",") + '"\n' for row in short_rows(rng))


folder = Path(sys.argv[1])
folder.mkdir(parents=True, exist_ok=True)
for number in range(TRIPS):
    log = trip(number).encode()
    for copy in range(COPIES):
        (folder / f"trip{copy * TRIPS + number:03}.csv").write_bytes(log)
