"""The planet that the scripts give the built program, worked out again from the spec.

The sun's height comes from the textbook's declination and hour angle, and shares no code with the
program's vectors.
"""
import csv
import os
import subprocess
from collections import namedtuple
from functools import cache
from math import asin, atan, atan2, cos, degrees, dist, hypot, pi, radians, sin, sqrt, tan, tau

SEAS = [
    "########################",
    "###...#########..#######",
    "##.....###.####...######",
    "###...####..#########..#",
    "##########...###########",
    "#..#########..####..####",
    "#...####.####.###....###",
    "########..########..####",
    "####...######..#########",
    "........................",
]
YEAR, RADIUS, LOW, HIGH = 300, 5000, -14, -1

# A line of route.csv. A place is a latitude and a longitude, in radians.
Stop = namedtuple("Stop", "day place sun_height side speed")


def run(options):
    """Returns the summary's lines and the route. The picture is left in maps/maps.svg."""
    with open("seas.txt", "w") as file:
        file.write("\n".join(SEAS))
    command = [os.environ["PROGRAM"], "--seas=seas.txt", "--out=maps"]
    for name, value in dict(options, year=YEAR, radius=RADIUS, band=(LOW, HIGH)).items():
        command += [f"--{name}", *map(str, value if isinstance(value, tuple) else [value])]
    summary = subprocess.run(command, check=True, capture_output=True, encoding="utf-8").stdout

    with open("maps/route.csv") as file:
        route = [
            Stop(
                float(line["day"]),
                (radians(float(line["latitude"])), radians(float(line["longitude"]))),
                float(line["sun_height"]),
                line["side"],
                float(line["km_per_hour"]),
            )
            for line in csv.DictReader(file)
        ]
    return summary.splitlines(), route


@cache
def sun_among_stars(e, tilt, perihelion, day):
    tilt, perihelion = radians(tilt), radians(perihelion)
    at_equinox = 2 * atan(sqrt((1 - e) / (1 + e)) * tan(-perihelion / 2))
    mean = (at_equinox - e * sin(at_equinox) + tau * day / YEAR) % tau
    anomaly = pi
    for _ in range(30):
        anomaly -= (anomaly - e * sin(anomaly) - mean) / (1 - e * cos(anomaly))
    ecliptic = atan2(sqrt(1 - e * e) * sin(anomaly), cos(anomaly) - e) + perihelion
    declination = asin(sin(tilt) * sin(ecliptic))
    ascension = atan2(cos(tilt) * sin(ecliptic), cos(ecliptic))
    return declination, ascension


def sun_height(options, day, place):
    latitude, longitude = place
    declination, ascension = sun_among_stars(options["eccentricity"], options["tilt"], options["perihelion"], day)
    # Past a tilt of 90°, the sun's ascension goes backward, so a year has one noon more than it has spins.
    spins = day / options["day"] + (day if options["tilt"] <= 90 else -day) / YEAR
    hour = tau * spins + longitude - ascension
    return degrees(asin(sin(latitude) * sin(declination) + cos(latitude) * cos(declination) * cos(hour)))


def side(options, day, place):
    is_rising = sun_height(options, day + 1e-4, place) > sun_height(options, day - 1e-4, place)
    return "dawn" if is_rising else "dusk"


def vector(place):
    latitude, longitude = place
    return cos(latitude) * cos(longitude), cos(latitude) * sin(longitude), sin(latitude)


def km_between(start, end):
    return 2 * RADIUS * asin(dist(vector(start), vector(end)) / 2)


def along(start, end, share):
    """A place on the great circle, from `start` at a share of 0 to `end` at 1."""
    x, y, z = (a + (b - a) * share for a, b in zip(vector(start), vector(end)))
    return atan2(z, hypot(x, y)), atan2(y, x)


def cell_at(place, rows, columns):
    latitude, longitude = place
    return min(int((0.5 - latitude / pi) * rows), rows - 1), int((0.5 + longitude / tau) * columns) % columns


def is_land(place):
    row, column = cell_at(place, len(SEAS), len(SEAS[0]))
    return SEAS[row][column] == "#"


def pixel_at(place, width):
    return cell_at(place, width // 2, width)


def center(pixel, width):
    row, column = pixel
    return pi / 2 - (row + 0.5) * tau / width, (column + 0.5) * tau / width - pi
