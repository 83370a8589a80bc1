"""The planet that the scripts give the built program, worked out again from the spec.

The sun's height comes from the textbook's declination and hour angle, and shares no code with the
program's vectors.
"""
import csv
from collections import namedtuple
from functools import cache
from math import asin, atan, atan2, cos, degrees, dist, hypot, pi, radians, sin, sqrt, tan, tau

from program import run

SEAS = [
    "########################",
    "###...#########..#######",
    "##.....###.####...######",
    "###...####..#########..#",
    "##########...###########",
    "#..#########..####..####",
    "#...####.####.###....###",
    "########..########..####",
    "####...######..#########",
    "........................",
]
YEAR, RADIUS, LOW, HIGH = 300, 5000, -14, -1
OVAL = dict(tilt=25, day=90, eccentricity=0.3, perihelion=70)
TIPPED_OVER = dict(tilt=155, day=110, eccentricity=0.2, perihelion=300)

# A line of route.csv. A place is a latitude and a longitude, in radians.
Stop = namedtuple("Stop", "day place sun_height side speed call")


def run_journey(options):
    """Returns the summary's lines and the route. The picture is left in maps/maps.svg."""
    with open("seas.txt", "w") as file:
        file.write("\n".join(SEAS))
    words = ["--seas=seas.txt", "--out=maps"]
    for name, value in dict(options, year=YEAR, radius=RADIUS, band=(LOW, HIGH)).items():
        words += [f"--{name}", *map(str, value if isinstance(value, tuple) else [value])]
    summary = run(" ".join(words))

    with open("maps/route.csv", encoding="utf-8", newline="") as file:
        route = [
            Stop(
                float(line["day"]),
                (radians(float(line["latitude"])), radians(float(line["longitude"]))),
                float(line["sun_height"]),
                line["side"],
                float(line["km_per_hour"]),
                line.get("call"),
            )
            for line in csv.DictReader(file)
        ]
    return summary, route


@cache
def sun_among_stars(e, tilt, perihelion, day):
    tilt, perihelion = radians(tilt), radians(perihelion)
    at_equinox = 2 * atan(sqrt((1 - e) / (1 + e)) * tan(-perihelion / 2))
    mean = (at_equinox - e * sin(at_equinox) + tau * day / YEAR) % tau
    anomaly = pi
    for _ in range(30):
        anomaly -= (anomaly - e * sin(anomaly) - mean) / (1 - e * cos(anomaly))
    ecliptic = atan2(sqrt(1 - e * e) * sin(anomaly), cos(anomaly) - e) + perihelion
    declination = asin(sin(tilt) * sin(ecliptic))
    ascension = atan2(cos(tilt) * sin(ecliptic), cos(ecliptic))
    return declination, ascension


def sun_height(options, day, place):
    latitude, longitude = place
    declination, ascension = sun_among_stars(options["eccentricity"], options["tilt"], options["perihelion"], day)
    # Past a tilt of 90°, the sun's ascension goes backward, so a year has one noon more than it has spins.
    spins = day / options["day"] + (day if options["tilt"] <= 90 else -day) / YEAR
    hour = tau * spins + longitude - ascension
    return degrees(asin(sin(latitude) * sin(declination) + cos(latitude) * cos(declination) * cos(hour)))


def side(options, day, place):
    is_rising = sun_height(options, day + 1e-4, place) > sun_height(options, day - 1e-4, place)
    return "dawn" if is_rising else "dusk"


def vector(place):
    latitude, longitude = place
    return cos(latitude) * cos(longitude), cos(latitude) * sin(longitude), sin(latitude)


def km_between(start, end):
    return 2 * RADIUS * asin(dist(vector(start), vector(end)) / 2)


def along(start, end, share):
    """A place on the great circle, from `start` at a share of 0 to `end` at 1."""
    x, y, z = (a + (b - a) * share for a, b in zip(vector(start), vector(end)))
    return atan2(z, hypot(x, y)), atan2(y, x)


def cell_at(place, rows, columns):
    latitude, longitude = place
    return min(int((0.5 - latitude / pi) * rows), rows - 1), int((0.5 + longitude / tau) * columns) % columns


def is_land(place):
    row, column = cell_at(place, len(SEAS), len(SEAS[0]))
    return SEAS[row][column] == "#"


def pixel_at(place, width):
    return cell_at(place, width // 2, width)


def center(pixel, width):
    row, column = pixel
    return pi / 2 - (row + 0.5) * tau / width, (column + 0.5) * tau / width - pi


def borders_crossed(start, end):
    """The shares of the way at which an arc may pass from one cell of the drawing to another."""
    (x0, y0, z0), (x1, y1, z1) = vector(start), vector(end)
    for column in range(len(SEAS[0]) // 2):
        longitude = tau * column / len(SEAS[0])
        before, after = (y * cos(longitude) - x * sin(longitude) for x, y in [(x0, y0), (x1, y1)])
        if before * after < 0:
            yield before / (before - after)

    if z0 * z1 < 0:
        yield z0 / (z0 - z1)

    # The chord meets a parallel's cone where z² = sin²(latitude) × its distance from the center².
    chord = dist((x0, y0, z0), (x1, y1, z1)) ** 2
    for row in range(1, len(SEAS) // 2):
        k = cos(pi * row / len(SEAS)) ** 2
        a, b, c = (z1 - z0) ** 2 - k * chord, 2 * z0 * (z1 - z0) + k * chord, z0**2 - k
        if a != 0 and b * b >= 4 * a * c:
            roots = [(-b + sign * sqrt(b * b - 4 * a * c)) / (2 * a) for sign in (-1, 1)]
            yield from (share for share in roots if 0 < share < 1)


def is_dry(start, end):
    """For two places on land. Touching even the corner of a sea isn't dry."""
    crossings = [along(start, end, share) for share in borders_crossed(start, end)]
    nudges = [(north, east) for north in (-1e-9, 1e-9) for east in (-1e-9, 1e-9)]
    return all(
        is_land((latitude + north, longitude + east)) for latitude, longitude in crossings for north, east in nudges
    )


def can_stand(options, day, place):
    if not is_land(place) or not LOW <= sun_height(options, day, place) <= HIGH:
        return False
    return "side" not in options or side(options, day, place) == options["side"]


def reachable(options):
    """The pixels that the city could be in at each step, until there are none. It tries every move."""
    width, step_days = options["width"], options["step"]
    centers = {(row, column): center((row, column), width) for row in range(width // 2) for column in range(width)}
    step_km = options["speed"] * 24 * step_days
    most_rows = step_km / (RADIUS * tau / width)

    def can_move(start, end):
        if abs(start[0] - end[0]) > most_rows:
            return False
        return km_between(centers[start], centers[end]) <= step_km and is_dry(centers[start], centers[end])

    history = []
    for step in range(round(options["duration"] / step_days) + 1):
        pixels = {pixel for pixel, place in centers.items() if can_stand(options, step * step_days, place)}
        if history:
            pixels = {end for end in pixels if end in history[-1] or any(can_move(start, end) for start in history[-1])}
        elif "start" in options:
            pixels &= {pixel_at(map(radians, options["start"]), width)}
        if not pixels:
            break
        history.append(pixels)
    return history
