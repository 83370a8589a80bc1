#!/usr/bin/env python3
"""Reads every map in maps.svg as the writer would, and checks that it shows the answer.

Colors are looked up in the legend, and a view is known by its label. The runs are at the end.
"""
import re
from collections import defaultdict
from functools import cache
from math import cos, degrees, dist, pi, radians, sin, tau
from xml.etree import ElementTree

from model import HIGH, LOW, OVAL, RADIUS, TIPPED_OVER
from model import along, center, is_land, pixel_at, reachable, run_journey, side, sun_height

# At this width, the coasts of the model's seas lie along the edges of pixels.
WIDTH = 120
PIXELS = [(row, column) for row in range(WIDTH // 2) for column in range(WIDTH)]
PAINTS = ["day land", "day sea", "twilight land", "twilight sea", "night land", "night sea", "gold"]
LEGEND = ["Day", "at sea", "Twilight", "at sea", "Night", "at sea", "Twilight that the city could have reached"]
SIZES = {"flat": (720, 360), "North": (360, 360), "South": (360, 360)}
LINE_WIDTH = 2.2


def project(view, place):
    """Two units to a degree. Each pole is seen from above, with 90°E to its right."""
    latitude, longitude = place
    if view == "flat":
        return 360 + 2 * degrees(longitude), 180 - 2 * degrees(latitude)
    sign = 1 if view == "North" else -1
    radius = 2 * (90 - sign * degrees(latitude))
    return 180 + radius * sin(longitude), 180 + sign * radius * cos(longitude)


def is_visible(view, point):
    return 0 <= point[0] <= 720 if view == "flat" else dist(point, (180, 180)) <= 180


def position(element):
    return tuple(map(float, re.fullmatch(r"translate\((\S+) (\S+)\)", element.get("transform")).groups()))


def segments(path):
    for piece in path.get("d").split("M")[1:]:
        numbers = [float(number) for number in re.split("[ L]", piece.removesuffix("Z"))]
        points = list(zip(numbers[::2], numbers[1::2]))
        yield from zip(points, points[1:] + points[: piece.endswith("Z")])


def filled_pixels(view, path):
    """The pixels that show in this view, and whose centers the path fills by the even-odd rule."""
    edges_at = defaultdict(list)
    for start, end in segments(path):
        for y in range(int(min(start[1], end[1])), int(max(start[1], end[1])) + 1):
            edges_at[y].append((start, end))

    def is_filled(x, y):
        crossings = (
            (y0 > y) != (y1 > y) and x < x0 + (x1 - x0) * (y - y0) / (y1 - y0)
            for (x0, y0), (x1, y1) in edges_at[int(y)]
        )
        return sum(crossings) % 2 == 1

    return {pixel for pixel, point in visible_pixels(view).items() if is_filled(*point)}


@cache
def visible_pixels(view):
    points = {pixel: project(view, center(pixel, WIDTH)) for pixel in PIXELS}
    return {pixel: point for pixel, point in points.items() if is_visible(view, point)}


def check_paint(view, drawing, legend, paints):
    """Later areas cover earlier ones, so this checks the color that ends up on top."""
    seen = {}
    for area in drawing.findall("{*}g/{*}path[@fill]"):
        seen.update(dict.fromkeys(filled_pixels(view, area), legend[area.get("fill")]))
    for pixel in visible_pixels(view):
        assert seen.get(pixel) == paints[pixel], (view, pixel, seen.get(pixel), paints[pixel])


def distance_to(point, segment):
    point, start, end = (complex(*each) for each in (point, *segment))
    share = 0 if start == end else min(max(((point - start) / (end - start)).real, 0), 1)
    return abs(start + (end - start) * share - point)


def check_leg(view, path, stops):
    """The line and the true arcs each stay within half of the line's width of the other."""
    arcs = []
    for before, stop in zip(stops, stops[1:]):
        points = [project(view, along(before.place, stop.place, part / 20)) for part in range(21)]
        for start, end in zip(points, points[1:]):
            arcs += [(start, start), (end, end)] if abs(start[0] - end[0]) > 360 else [(start, end)]

    line = list(segments(path))
    for these, those in [(arcs, line), (line, arcs)]:
        for start, end in these:
            for point in [start, end, ((start[0] + end[0]) / 2, (start[1] + end[1]) / 2)]:
                if is_visible(view, point):
                    assert any(distance_to(point, other) < LINE_WIDTH / 2 for other in those), (view, point)


def check_markers(view, drawing, markers):
    points = {label: project(view, stop.place) for label, stop in markers.items()}
    cities = drawing.findall("{*}g[@class='city']")
    assert [city.findtext("{*}text") for city in cities] == [
        label for label, point in points.items() if is_visible(view, point)
    ], view
    for city in cities:
        assert dist(position(city), points[city.findtext("{*}text")]) < 0.01, view


def check_row(row, legend, paints, legs, markers):
    drawings = {drawing.findtext("{*}text", "flat"): drawing for drawing in row.findall("{*}g")}
    assert list(drawings) == list(SIZES), list(drawings)
    for view, drawing in drawings.items():
        assert drawing[0].get("clip-path") == ("url(#flat)" if view == "flat" else "url(#polar)")
        check_paint(view, drawing, legend, paints)
        for path, stops in zip(drawing.findall("{*}g/{*}path[@class='leg']"), legs, strict=True):
            check_leg(view, path, stops)
        check_markers(view, drawing, markers)


def check_layout(page, rows):
    """No map covers another, or is off the page."""
    bottom = 0
    for row in rows:
        left, top = position(row)
        assert top >= bottom
        right = 0
        for drawing, (width, height) in zip(row.findall("{*}g"), SIZES.values()):
            x, y = position(drawing)
            assert left + x >= right
            right, bottom = left + x + width, top + y + height
        assert right <= float(page.get("width")) and bottom <= float(page.get("height"))


def box(element):
    """A name's plate, or a line of lettering, as its left, top, right and bottom."""
    x, y = float(element.get("x")), float(element.get("y"))
    if element.get("textLength"):
        return x, y - 11, x + float(element.get("textLength")), y + 3
    return x, y, x + float(element.get("width")), y + float(element.get("height"))


def check_heading(page, summary):
    """From the top down come the cautions, the verdict, the question, the calls, the legend and the maps."""
    cautions = [line for line in summary if line.startswith("Caution")]
    calls = [line for line in summary if line.startswith(("Calls at", "Misses"))]
    texts = sorted(page.findall("{*}text"), key=lambda text: float(text.get("y")))
    texts = texts[: [text.text for text in texts].index(LEGEND[0])]
    lines = [text.text for text in texts]
    question = len(cautions) + 1
    assert lines[:question] == cautions + summary[:1] and lines[question + 1 :] == calls, lines
    assert lines[question].startswith("Tilt"), lines

    sizes = dict(re.findall(r"\.(\w+) \{ font-size: (\d+)px", page.findtext("{*}style")))
    bottom = 0
    for text in texts[: question + 1]:
        x, y, size = map(float, [text.get("x"), text.get("y"), text.get("font-size") or sizes[text.get("class")]])
        assert size >= 14 and y - size >= bottom, text.text
        if text.text in cautions:
            assert 0 <= x <= float(page.get("width")) - size * len(text.text), text.text
        bottom = y + size / 4

    for call in texts[question + 1 :]:
        assert box(call)[1] >= bottom, call.text
        bottom = box(call)[3]

    for key, label in zip(page, page[1:]):
        if key.tag.endswith("rect") and key.get("stroke"):
            top, height = float(key.get("y")), float(key.get("height"))
            assert bottom <= top < float(label.get("y")) < top + height <= position(page.find("{*}g"))[1]


def check_style(page):
    """The other checks take for granted how a browser fills, strokes and clips the paths."""
    rules = defaultdict(dict)
    for selectors, body in re.findall(r"(.+?) \{ (.+?) }", page.findtext("{*}style")):
        for selector in selectors.split(", "):
            rules[selector].update(setting.split(": ") for setting in body.split("; "))

    # A color in the stylesheet would override each path's own.
    assert rules[".area"] == {"fill-rule": "evenodd", "shape-rendering": "crispEdges"}, rules
    assert "stroke" not in rules[".leg"] and float(rules[".leg"]["stroke-width"]) == LINE_WIDTH, rules
    assert all(rules[line]["fill"] == "none" for line in [".leg", ".halo", ".graticule"]), rules
    assert rules[".city circle"]["fill"] != rules[".city text"]["fill"], rules
    assert page.find("{*}rect").get("fill") not in [rules["text"]["fill"], rules[".detail"]["fill"]], rules

    clips = {clip.get("id"): clip[0].attrib for clip in page.findall("{*}clipPath")}
    assert clips == {"flat": dict(width="720", height="360"), "polar": dict(cx="180", cy="180", r="180")}, clips


def ground(pixel):
    return "land" if is_land(center(pixel, WIDTH)) else "sea"


def paints_on(options, day, gold):
    paints = {}
    for pixel in PIXELS:
        height = sun_height(options, day, center(pixel, WIDTH))
        light = "day" if height > HIGH else "night" if height < LOW else "twilight"
        paints[pixel] = "gold" if pixel in gold else f"{light} {ground(pixel)}"
    return paints


def place_name(place):
    north, east = (round(degrees(angle), 2) for angle in place)
    return f"{abs(north):g}°{'NS'[north < 0]} {abs(east):g}°{'EW'[east < 0]}"


def square_km(pixel):
    top, bottom = (cos(pi * row / (WIDTH // 2)) for row in (pixel[0], pixel[0] + 1))
    return RADIUS**2 * (top - bottom) * tau / WIDTH


def check_caption(options, row, label, stop, gold):
    assert row[0].text.startswith(f"{label}. On day {stop.day:g} ("), row[0].text
    height = round(sun_height(options, stop.day, stop.place), 1)
    heading = {"dusk": "sinking", "dawn": "rising"}[side(options, stop.day, stop.place)]
    assert row[0][0].text == (
        f"The city is at {place_name(stop.place)}, with the sun at {height:g}° and {heading}."
        f" It could be anywhere in {sum(map(square_km, gold)):,.0f} km²."
    ), row[0][0].text


def check(verdict, **options):
    options.update(width=WIDTH, step=1.5)
    summary, route = run_journey(options)
    assert summary[0].startswith(verdict), summary
    gold = reachable(options)
    assert len(route) == len(gold), (summary, len(gold))

    page = ElementTree.parse("maps/maps.svg").getroot()
    assert page.findtext("{*}text[@class='verdict']") == summary[0]
    keys = [(key.get("fill"), label.text) for key, label in zip(page, page[1:]) if key.get("stroke")]
    assert [label for _, label in keys] == LEGEND, keys
    legend = {color: paint for (color, _), paint in zip(keys, PAINTS)}

    overview, *dates = page.findall("{*}g")
    check_layout(page, [overview, *dates])
    check_heading(page, summary)
    check_style(page)
    maps, last = options["maps"], len(route) - 1
    steps = [last] if maps == 1 else [index * last // (maps - 1) for index in range(maps)]
    legs = [route[since : step + 1] for since, step in zip([0] + steps, steps)]
    markers = {str(index + 1): route[step] for index, step in enumerate(steps)}

    assert (overview[0].text, overview[0][0].text) == ("The whole route", summary[1])
    check_row(overview, legend, {pixel: f"night {ground(pixel)}" for pixel in PIXELS}, legs, markers)
    for row, step, leg, (label, stop) in zip(dates, steps, legs, markers.items(), strict=True):
        check_caption(options, row, label, stop, gold[step])
        check_row(row, legend, paints_on(options, stop.day, gold[step]), [leg], {label: stop})
    return route


def overlaps(a, b):
    return a[0] < b[2] and b[0] < a[2] and a[1] < b[3] and b[1] < a[3]


def is_inside(inner, outer):
    return outer[0] <= inner[0] and outer[1] <= inner[1] and inner[2] <= outer[2] and inner[3] <= outer[3]


def mark_position(mark):
    return tuple(map(float, re.match(r"translate\((\S+) (\S+)\)", mark.get("transform")).groups()))


def check_sites(view, drawing, sites, room):
    """Each place has its mark, and a line to its whole name, which nothing covers."""
    points = [(name, kind, project(view, place)) for name, kind, place in sites]
    shown = [site for site in points if is_visible(view, site[2])]
    marks = [mark for mark in drawing if mark.get("class", "").startswith("mark")]
    plates = []
    for element in drawing:
        if element.get("class") == "plate":
            plates.append((box(element), []))
        elif element.get("textLength"):
            plates[-1][1].append(element)

    assert len(marks) == len(shown)
    covers = [(x - 9, y - 9, x + 9, y + 9) for x, y in map(position, drawing.findall("{*}g[@class='city']"))]
    covers += [(x - 6, y - 6, x + 6, y + 6) for x, y in map(mark_position, marks)]
    leaders = drawing.findall("{*}path[@class='leader']")
    for (name, kind, point), (plate, lines), leader in zip(shown, plates, leaders, strict=True):
        assert any(mark.get("class") == f"mark {kind}" and dist(mark_position(mark), point) < 0.01 for mark in marks)
        assert "".join(line.text for line in lines) == name
        assert all(line.get("class") == f"lettering {kind}" and is_inside(box(line), plate) for line in lines), name
        assert is_inside(plate, (0, 0, SIZES[view][0], room)), (view, name)
        assert not any(overlaps(plate, other) for other in covers), (view, name)
        covers.append(plate)

        [(start, (x, y))] = segments(leader)
        assert dist(start, point) < 0.01 and overlaps(plate, (x - 1.1, y - 1.1, x + 1.1, y + 1.1)), (view, name)


def check_calls(names, places, **options):
    """Returns how tall the whole route's maps are, with any names below them."""
    with open("calls.txt", "w", encoding="utf-8") as file:
        file.writelines(f"{name}, {north}, {east}\n" for name, (north, east) in zip(names, places, strict=True))
    options.update(width=WIDTH, step=1.5, maps=9)
    run_journey(options)
    plain = ElementTree.parse("maps/maps.svg").getroot()
    summary, _ = run_journey(dict(options, calls="calls.txt"))
    page = ElementTree.parse("maps/maps.svg").getroot()
    overview, *dates = page.findall("{*}g")
    check_layout(page, [overview, *dates])

    def gold(page):
        return [area.get("d") for area in page.findall(".//*[@class='area reachable']")]

    assert gold(page) == gold(plain) != []

    # The summary's lines come first in the heading's lettering, and then the key.
    lines = summary[2 : 2 + len(names)]
    heading = page.findall("{*}text[@textLength]")
    assert "".join(text.text for text in heading) == "".join([*lines, "Call made", "Call missed"])
    room = (0, float(page.find("{*}text[@class='detail']").get("y")) + 4, float(page.get("width")), position(overview)[1])
    taken = [box(key) for key in page.findall("{*}rect[@stroke]")]
    for text in heading:
        assert is_inside(box(text), room) and not any(overlaps(box(text), other) for other in taken), text.text
        taken.append(box(text))

    kinds = ["made" if line.startswith("Calls") else "missed" for line in lines]
    assert set(kinds) == {"made", "missed"}, lines
    centers = [center(pixel_at(map(radians, place), WIDTH), WIDTH) for place in places]
    height = position(dates[0])[1] - position(overview)[1] - 60
    for view, drawing in zip(SIZES, overview.findall("{*}g"), strict=True):
        check_sites(view, drawing, list(zip(names, kinds, centers)), height)
    return height


def try_routes():
    routes = [
        check("The city survives", **OVAL, speed=22, duration=75, maps=4, side="dusk", start=(10.2, 96.3)),
        check("The city survives", **TIPPED_OVER, speed=20, duration=45, maps=3, side="dawn", start=(-33.1, -98.9)),
        check("All routes end", **OVAL, speed=6, duration=150, maps=3),
        check("The city survives", **TIPPED_OVER, speed=14, duration=15, maps=1),
    ]

    # Between them, the routes give each view something to show, and cross the flat map's edge.
    moves = [(before.place, stop.place) for route in routes for before, stop in zip(route, route[1:])]
    assert any(start[0] * end[0] < 0 for start, end in moves)
    assert any(abs(degrees(start[1] - end[1])) > 180 for start, end in moves)


def try_cautions():
    """The heading makes room for any number of cautions."""
    with open("fair.txt", "w") as file:
        file.write("Fair, 85, 1, from 0.1, by 0.2")
    fair = dict(calls="fair.txt")
    for count, width, step, speed, calls in [
        (0, 60, 1, 22, {}),
        (1, 20, 3, 900, {}),
        (2, 20, 6, 22, {}),
        (3, 20, 6, 22, fair),
        (4, 20, 3, 22, {}),
        (5, 20, 4, 22, {}),
        (6, 20, 4, 22, fair),
    ]:
        summary, _ = run_journey(dict(OVAL, width=width, step=step, speed=speed, maps=1, **calls))
        assert sum(line.startswith("Caution") for line in summary) == count, summary
        page = ElementTree.parse("maps/maps.svg").getroot()
        check_layout(page, page.findall("{*}g"))
        check_heading(page, summary)


def try_calls():
    """Ten calls: along the route and under its dates' markers, in a huddle, and at the maps' edges."""
    journey = dict(OVAL, speed=22, duration=75, side="dusk", start=(10.2, 96.3))
    names = [f"{name} {index}" for index, name in enumerate(["Inn", "Salt Gate", "Smith & <Sons>", "塩の門", "W" * 20] * 2)]
    stops = [tuple(map(degrees, stop.place)) for stop in run_journey(dict(journey, width=WIDTH, step=1.5))[1]]
    edges = [(north, east) for north in (89, 1, -89) for east in (-179, 1, 179)]
    assert check_calls(names, stops[:50:6] + [(-89, 1)], **journey) == 360
    assert check_calls(names, stops[:2] * 5, **journey) == 360
    assert check_calls(names, stops[:1] + edges, **journey) == 360
    assert check_calls([" ".join([name] * 30) for name in names], stops[:1] + edges, **journey) > 360


try_routes()
try_cautions()
try_calls()
