#!/usr/bin/env python3
"""Runs the built program on full-sized maps, and checks each saved route and map against the spec."""
from math import pi, radians
from xml.etree import ElementTree

from model import HIGH, LOW, OVAL, TIPPED_OVER, YEAR
from model import along, center, is_land, km_between, pixel_at, run_journey, side, sun_height


def pixels_inside(path, width):
    """Fills the path of an area on the flat map, by the even-odd rule."""
    edges = {}
    for loop in path.replace("M", "").split("Z")[:-1]:
        numbers = [round(float(number) * width / 720) for number in loop.split()]
        corners = list(zip(numbers[::2], numbers[1::2]))
        for (x, y), (_, next_y) in zip(corners, corners[1:] + corners[:1]):
            for row in range(min(y, next_y), max(y, next_y)):
                edges.setdefault(row, []).append(x)
    for row, xs in edges.items():
        xs.sort()
        for left, right in zip(xs[::2], xs[1::2]):
            yield from ((row, column) for column in range(left, right))


def check_last_map(options, day):
    """Each pixel has to be painted once, and as what it is."""
    width = options.get("width", 720)
    last_map = ElementTree.parse("maps/maps.svg").findall(".//*[@clip-path='url(#flat)']")[-1]
    painted = set()
    for light, low, high in [("day", HIGH, 90), ("twilight", LOW, HIGH), ("night", -90, LOW)]:
        for ground in ["land", "sea"]:
            area = last_map.find(f"*[@class='area {light}_{ground}']")
            for row, column in pixels_inside(area.get("d"), width):
                assert (row, column) not in painted
                painted.add((row, column))
                place = center((row, column), width)
                assert low - 1e-5 <= sun_height(options, day, place) <= high + 1e-5, (row, column)
                assert is_land(place) == (ground == "land"), (row, column)
    assert len(painted) == width * width // 2


def check_stop(options, stop):
    # The allowances are for the saved decimal places: six for the day, and three for the height.
    height = sun_height(options, stop.day, stop.place)
    assert LOW - 1e-5 <= height <= HIGH + 1e-5, stop
    assert abs(stop.sun_height - height) < 6e-4, stop
    assert is_land(stop.place), stop
    assert stop.side == side(options, stop.day, stop.place) == options.get("side", stop.side), stop


def check_move(options, step_days, before, stop):
    km = km_between(before.place, stop.place)
    assert km <= options["speed"] * 24 * (stop.day - before.day + 1e-6), stop
    assert abs(stop.speed - km / (24 * step_days)) < 6e-4, stop
    for part in range(1, 50):
        assert is_land(along(before.place, stop.place, part / 50)), stop


def check_halfway_caution(options, summary, moves):
    heights = [sun_height(options, (a.day + b.day) / 2, along(a.place, b.place, 0.5)) for a, b in moves]
    worst = max(max(heights) - HIGH, LOW - min(heights))
    caution = f"Caution: halfway through a move, this route is {worst:.0f}° outside the band. Try a shorter --step."
    assert [line for line in summary if "halfway" in line] == ([caution] if worst > 1 else []), (worst, summary)


def check(verdict, **options):
    """Returns how many times the route crosses the map's edge."""
    summary, route = run_journey(options)
    assert summary[0].startswith(verdict), summary
    assert len(route) > 20, summary

    if "start" in options:
        width = options.get("width", 720)
        assert pixel_at(route[0].place, width) == pixel_at(map(radians, options["start"]), width), route[0]

    step_days = YEAR / round(YEAR / route[1].day)
    for step, stop in enumerate(route):
        assert abs(stop.day - step * step_days) < 1e-6, stop
        check_stop(options, stop)

    moves = list(zip(route, route[1:]))
    for before, stop in moves:
        check_move(options, step_days, before, stop)
    check_halfway_caution(options, summary, moves)

    assert (route[-1].day == YEAR) == (verdict == "The city survives"), summary
    date = route[-1].day if route[-1].day == YEAR else len(route) * step_days
    assert f" day {round(date, 2):g} (" in summary[0], summary

    check_last_map(options, route[-1].day)
    return sum(abs(stop.place[1] - before.place[1]) > pi for before, stop in moves)


assert check("The city survives", **OVAL, speed=22) > 0
check("The city survives", tilt=70, day=200, eccentricity=0.1, perihelion=200, speed=25, width=1440)
check("All routes end", **OVAL, speed=3)
check("The city survives", **OVAL, speed=22, side="dusk", start=(10.2, 96.3))
check("The city survives", **TIPPED_OVER, speed=22, side="dawn", start=(-33.1, -98.9))
check("All routes end", **TIPPED_OVER, speed=7, side="dusk")

# These two leave the band between their long steps.
check("The city survives", **OVAL, speed=300, step=10, width=240)
check("The city survives", **dict(TIPPED_OVER, day=3), speed=22, step=3, width=240)
