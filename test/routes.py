#!/usr/bin/env python3
"""Runs the built program on full-sized maps, and checks each saved route and map against the spec.

The sun's height comes from the textbook's declination and hour angle, and shares no code with the
program's vectors.
"""
import csv
import os
import subprocess
from functools import cache
from math import asin, atan, atan2, cos, degrees, dist, hypot, pi, radians, sin, sqrt, tan, tau
from xml.etree import ElementTree

SEAS = [
    "########################",
    "###...#########..#######",
    "##.....###.####...######",
    "###...####..#########..#",
    "##########...###########",
    "#..#########..####..####",
    "#...####.####.###....###",
    "########..########..####",
    "####...######..#########",
    "........................",
]
YEAR, RADIUS, LOW, HIGH = 300, 5000, -14, -1


@cache
def sun_among_stars(e, tilt, perihelion, day):
    at_equinox = 2 * atan(sqrt((1 - e) / (1 + e)) * tan(-perihelion / 2))
    mean = (at_equinox - e * sin(at_equinox) + tau * day / YEAR) % tau
    anomaly = pi
    for _ in range(30):
        anomaly -= (anomaly - e * sin(anomaly) - mean) / (1 - e * cos(anomaly))
    ecliptic = atan2(sqrt(1 - e * e) * sin(anomaly), cos(anomaly) - e) + perihelion
    declination = asin(sin(tilt) * sin(ecliptic))
    ascension = atan2(cos(tilt) * sin(ecliptic), cos(ecliptic))
    return declination, ascension


def sun_height(planet, day, latitude, longitude):
    orbit = planet["eccentricity"], radians(planet["tilt"]), radians(planet["perihelion"])
    declination, ascension = sun_among_stars(*orbit, day)
    hour = tau * day * (1 / planet["day"] + 1 / YEAR) + longitude - ascension
    return degrees(asin(sin(latitude) * sin(declination) + cos(latitude) * cos(declination) * cos(hour)))


def vector(latitude, longitude):
    return cos(latitude) * cos(longitude), cos(latitude) * sin(longitude), sin(latitude)


def is_land(x, y, z):
    row = int((0.5 - atan2(z, hypot(x, y)) / pi) * len(SEAS))
    column = int((0.5 + atan2(y, x) / tau) * len(SEAS[0])) % len(SEAS[0])
    return SEAS[row][column] == "#"


def pixels_inside(path, width):
    """Fills the path of an area on the flat map, by the even-odd rule."""
    edges = {}
    for loop in path.replace("M", "").split("Z")[:-1]:
        numbers = [round(float(number) * width / 720) for number in loop.split()]
        corners = list(zip(numbers[::2], numbers[1::2]))
        for (x, y), (_, next_y) in zip(corners, corners[1:] + corners[:1]):
            for row in range(min(y, next_y), max(y, next_y)):
                edges.setdefault(row, []).append(x)
    for row, xs in edges.items():
        xs.sort()
        for left, right in zip(xs[::2], xs[1::2]):
            yield from ((row, column) for column in range(left, right))


def check_last_map(options, day):
    """Each pixel has to be painted once, and as what it is."""
    width = options.get("width", 720)
    last_map = ElementTree.parse("maps/maps.svg").findall(".//*[@clip-path='url(#flat)']")[-1]
    painted = set()
    for light, low, high in [("day", HIGH, 90), ("twilight", LOW, HIGH), ("night", -90, LOW)]:
        for ground in ["land", "sea"]:
            area = last_map.find(f"*[@class='area {light}_{ground}']")
            for row, column in pixels_inside(area.get("d"), width):
                assert (row, column) not in painted
                painted.add((row, column))
                place = pi / 2 - (row + 0.5) * tau / width, (column + 0.5) * tau / width - pi
                assert low - 1e-5 <= sun_height(options, day, *place) <= high + 1e-5, (row, column)
                assert is_land(*vector(*place)) == (ground == "land"), (row, column)
    assert len(painted) == width * width // 2


def check(verdict, **options):
    """Returns how many times the route crosses the map's edge."""
    command = [os.environ["PROGRAM"], "--seas=seas.txt", "--out=maps", "--band", str(LOW), str(HIGH)]
    command += [f"--{name}={value}" for name, value in dict(options, year=YEAR, radius=RADIUS).items()]
    summary = subprocess.run(command, check=True, capture_output=True, encoding="utf-8").stdout
    assert summary.startswith(verdict), summary

    with open("maps/route.csv") as file:
        stops = list(csv.DictReader(file))
    assert len(stops) > 20, summary
    before, crossings = None, 0
    for stop in stops:
        day = float(stop["day"])
        latitude, longitude = radians(float(stop["latitude"])), radians(float(stop["longitude"]))
        here = vector(latitude, longitude)
        # The allowances are for the six decimal places of the saved day.
        assert LOW - 1e-5 <= sun_height(options, day, latitude, longitude) <= HIGH + 1e-5, stop
        assert is_land(*here), stop
        if before:
            last_day, last_longitude, there = before
            km = 2 * RADIUS * asin(dist(here, there) / 2)
            assert km <= options["speed"] * 24 * (day - last_day + 1e-6), stop
            for part in range(1, 50):
                assert is_land(*(a + (b - a) * part / 50 for a, b in zip(there, here))), stop
            crossings += abs(longitude - last_longitude) > pi
        before = day, longitude, here

    assert (day == YEAR) == summary.startswith("The city survives"), summary
    check_last_map(options, day)
    return crossings


with open("seas.txt", "w") as file:
    file.write("\n".join(SEAS))

assert check("The city survives", tilt=25, day=90, eccentricity=0.3, perihelion=70, speed=22) > 0
check("The city survives", tilt=70, day=200, eccentricity=0.1, perihelion=200, speed=25, width=1440)
check("All routes end", tilt=25, day=90, eccentricity=0.3, perihelion=70, speed=3)
