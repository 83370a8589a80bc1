#!/usr/bin/env python3
"""Runs the built program with calls, and checks the summary and route.csv against trying every choice of dates."""
import random
import re
from collections import Counter, namedtuple
from functools import cache
from math import ceil, degrees

from model import OVAL, can_stand, center, is_dry, is_land, km_between, pixel_at, reachable, run_journey

WIDTH, STEP = 120, 1.5
Call = namedtuple("Call", "name pixel rest earliest latest")


class World:
    """Every route, as the moves from each pixel at each step. Dates are found by trying them all."""

    def __init__(self, **options):
        self.options = dict(options, width=WIDTH, step=STEP)
        self.steps = round(options["duration"] / STEP)
        self.gold = reachable(self.options)
        self.life = len(self.gold)

    @cache
    def can_move(self, start, end):
        start, end = center(start, WIDTH), center(end, WIDTH)
        return km_between(start, end) <= self.options["speed"] * 24 * STEP and is_dry(start, end)

    @cache
    def moves(self, step, start):
        """No city here can go five rows in a step."""
        return {end for end in self.gold[step + 1] if abs(end[0] - start[0]) < 5 and self.can_move(start, end)}

    @cache
    def onward(self, step, pixel):
        """Where a city that's on this pixel at this step could be, at each later step."""
        history = {step: {pixel}}
        while step + 1 < self.life and (pixels := set().union(*(self.moves(step, at) for at in history[step]))):
            step += 1
            history[step] = pixels
        return dict(list(history.items())[1:])

    def dates(self, call):
        return [step for step in range(self.steps + 1) if call.earliest <= step * STEP <= call.latest]

    def stays(self, call):
        """The first and last steps of each stay that a city put there could make."""
        stays = [(first, first + ceil(call.rest / STEP)) for first in self.dates(call)]
        place = center(call.pixel, WIDTH)
        return [
            (first, last)
            for first, last in stays
            if last <= self.steps and all(can_stand(self.options, at * STEP, place) for at in range(first, last + 1))
        ]

    def schedules(self, calls, places):
        """Each way to make all of these calls, earliest first, with the step at which its routes end."""
        call, *later = calls
        for first, last in self.stays(call):
            if call.pixel in places.get(first, ()):
                after = self.onward(last, call.pixel)
                ways = self.schedules(later, after) if later else [([], last + 1 + len(after))]
                yield from (([(first, last), *stays], end) for stays, end in ways)

    def reason(self, call):
        ends = [end for _, end in self.schedules([call], dict(enumerate(self.gold)))]
        if not is_land(center(call.pixel, WIDTH)):
            return "it's at sea"
        if not self.dates(call):
            return "no time step is within its dates"
        if not self.stays(call):
            return "it isn't in the chosen twilight for long enough within its dates"
        if not ends:
            return "no route gets there in time"
        if max(ends) < self.life:
            return f"after calling there, all routes end on day {max(ends) * STEP:g}"
        return "it doesn't fit after the calls before it"

    def plan(self, calls):
        """The stay of each call that's made."""
        made = {}
        for call in calls:
            ways = self.schedules([*made, call], dict(enumerate(self.gold)))
            if stays := next((stays for stays, end in ways if end == self.life), None):
                made = dict(zip([*made, call], stays))
        return made


def draw_calls(world, rng):
    calls = []
    for index, step in enumerate(sorted(rng.choices(range(world.life), k=6))):
        anywhere = rng.randrange(WIDTH // 2), rng.randrange(WIDTH)
        pixel = rng.choice(sorted(world.gold[step])) if rng.random() < 0.8 else anywhere
        earliest = rng.choice([0, 0, step * STEP, step * STEP + 0.1])
        latest = earliest + rng.choice([1000, 1000, 1000, 0])
        calls.append(Call(f'"Café" \r <{index}>', pixel, rng.choice([0, 0, 0.1, 3]), earliest, latest))
    return calls


def check(world, calls, plain_summary):
    """Returns what became of the calls."""
    with open("calls.txt", "w", encoding="utf-8") as file:
        for call in calls:
            north, east = map(degrees, center(call.pixel, WIDTH))
            file.write(f"{call.name}, {north}, {east}, by {call.latest}, rest {call.rest}, from {call.earliest}\n")
    summary, route = run_journey(dict(world.options, calls="calls.txt", maps=1))
    assert summary[0] == plain_summary[0] and len(route) == world.life, summary

    pixels = [pixel_at(stop.place, WIDTH) for stop in route]
    assert all(pixel in gold for pixel, gold in zip(pixels, world.gold))
    assert all(world.can_move(*move) for move in zip(pixels, pixels[1:]))

    made, lines, names = world.plan(calls), [], [""] * world.life
    for call in calls:
        if call not in made:
            lines.append(f"Misses {call.name}: {world.reason(call)}.")
            continue
        first, last = made[call]
        until = f", and stays until day {last * STEP:g}" if call.rest else ""
        lines.append(f"Calls at {call.name} on day {first * STEP:g}{until}.")
        assert set(pixels[first : last + 1]) == {call.pixel}, call
        names[first : last + 1] = [call.name] * (last + 1 - first)

    said = re.sub(r" \(year [^)]*\)", "", "\n".join(summary[2:]))
    assert said.startswith("\n".join([*lines, "In each step"]).replace("\r", "\n")), (lines, summary)
    assert [stop.call for stop in route] == names
    return ["made" if call in made else world.reason(call).split(" on day")[0] for call in calls]


tally, rng = Counter(), random.Random(1)
for world in [World(**OVAL, speed=18, duration=60), World(**OVAL, speed=10, duration=60, side="dusk")]:
    plain_summary, _ = run_journey(world.options)
    for _ in range(12):
        tally.update(check(world, draw_calls(world, rng), plain_summary))

assert len(tally) == 7, tally  # Calls are made, and missed for each reason.
