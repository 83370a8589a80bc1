# Following the Twilight

This command is for a writer whose city has to keep moving to stay in the twilight. You describe a planet and give the city's top speed. It maps day, twilight and night, and finds a route that lasts, or else gives the date when all routes end.

## Running it
Build it and run it from this folder. With no options, it invents a planet.

    $ stet build -o tmp/twilight
    $ tmp/twilight
    The city survives to day 360 (year 2, northern spring).
    One route goes 78,468 km from 68.75°S 107.75°W to 42.25°S 98.25°E, at up to 15.99 km/h.
    In each step of 41.54 hours, the city can go 664.6 km. A pixel is 55.6 km tall.
    Saved maps.svg and route.csv in twilight-maps.

Open **maps.svg** in a browser. It shows the whole route and then nine dates, each as a flat map and from above both poles. Gold marks everywhere that the city could be by then. **route.csv** gives the city's place, its speed and the sun's height at every time step.

## Describing your planet and city
The first of these has drawn seas. In the second, the city needs dusk, has a set start and doesn't make it.

    tmp/twilight --seas examples/inland-seas.txt --tilt 35 --day 200 --year 500 --eccentricity 0.3 --speed 9
    tmp/twilight --seas examples/inland-seas.txt --side dusk --band -6 2 --start 20 92 --speed 10

`--help` lists every option. Times are in Earth days, angles are in degrees and speeds are in km/h.
- **Twilight** is the `--band` of the sun's heights. Dawn counts too, unless you give `--side dusk`.
- **The city has to last** for one orbit, or for `--duration`. That doesn't mean that it would last for ever.
- **`--day`** is the average time from noon to noon. For a planet that keeps one face to its sun, give a huge one, such as `1e9`.
- **Day 0** is the northern spring equinox, with noon at 0°E. It's usually sunset at 90°E, but with a long day on an oval orbit, the sun can go backward and be rising there.
- **To draw seas,** write lines of equal length, with `#` for land and `.` or `~` for sea. The drawing is stretched from pole to pole, and from 180°W to 180°E. Without one, `--seed` and `--sea-percent` invent the seas.

## Calling at places
`--calls` takes a file of places for the city to call at, in order. Each line has a name with no commas, then north and east. You can add `rest` for how long to stay, and `from` and `by` for the first and last days to arrive, in any order.

    $ cat examples/story.txt
    Salt Gate, 54.2, 99.2
    Old Mine, -35.5, 140, rest 3, from 100, by 200
    Pearl Bank, 0.2, 30.2
    Far Wells, 60, -60
    $ tmp/twilight --calls examples/story.txt
    The city survives to day 360 (year 2, northern spring).
    One route goes 93,643 km from 54.25°N 99.25°E to 74.25°N 112.75°E, at up to 16 km/h.
    Calls at Salt Gate on day 0 (year 1, northern spring).
    Calls at Old Mine on day 152.31 (year 1, northern summer), and stays until day 155.77.
    Misses Pearl Bank: it's at sea.
    Calls at Far Wells on day 346.15 (year 1, northern winter).
    In each step of 41.54 hours, the city can go 664.6 km. A pixel is 55.6 km tall.
    Saved maps.svg and route.csv in twilight-maps.

Survival comes first. Going down the list, a call is made if some route that lasts longest can make it after those made so far. A rest is rounded up to whole steps, all in twilight. maps.svg marks each place, and route.csv names each call that's made.

A missed call gets the first of these reasons that applies. A shorter `--step` may help with the second and third, and a faster city or a finer map with the last three.
1. It's at sea.
2. No time step is within its dates.
3. It isn't in the chosen twilight for long enough within its dates.
4. No route gets there in time.
5. After calling there, all routes end sooner.
6. It doesn't fit after the calls before it.

Whole steps can also cost a call for the last three reasons, as when a rest is rounded up. The caution about whole pixels comes then, but not the one about time steps. With `--seed 6`, `Camp, -19.26, -25.13, rest 3` is missed, but it's made with `--step 1` or `--width 2880`.

## A shorter route.csv
`--every DAYS` keeps the row of the first step on or after day 0, DAYS, twice DAYS and so on. It also keeps the last row, and the rows of each call that's made.

    $ tmp/twilight --every 30 | tail -1
    Saved maps.svg and route.csv (13 of 209 rows) in twilight-maps.

The rows themselves don't change. So a row's speed is that of one move, and the city needn't go straight from one row to the next.

## How far to trust the answer
The city moves in time steps between the centers of pixels, along great circles that touch no sea. `--start` and each call go to the center of their pixel. So the verdict holds for that map and those steps.

**A city that survives** never exceeds its speed, but it has to be in the twilight only at each step.
- With a long `--step`, a fast city can even cross from dusk to dawn.
- On a planet that keeps one face to its sun, a city that needs dusk can be at dawn between default steps, with no caution.
- An invented sea that's narrower than a pixel can be missed.

**"All routes end"** may come too soon, or be said of a city that could really last.
- Ending each move at a pixel's center can cost a share of the city's speed, which a caution gives. Without `--step`, it's 12% or more at widths up to 720, and much more for a slow city under a fast sun.
- The default step can be too short for the city to leave its pixel, and then a longer `--step` helps. `--eccentricity 0.99 --duration 60` ends on day 13.343, but survives with `--step 1`.
- A city can also be stopped by a neck of land or a band that's narrower than a pixel, or by a coast that bends within one move. The share leaves those out.

**To settle a close verdict,** leave out `--step` and try four times the width: 2880, and then 11520. From 720 up, each such try at least halves the share, though the caution shows 100% at most. A small rise in width can go either way, and agreement between two widths confirms nothing while the city's lead is less than the share. Where twilight moves at 13.9 km/h, a city of 14.2 km/h is left behind at 720 and 2880, and survives at 11520.

For a quicker check, raise `--speed` until, less the share, it's still above your city's. If all routes still end, lost speed isn't what ends them.

**Cautions** say when an answer may come from the steps or the pixels, and not from the planet. The summary and maps.svg give them in this order.
1. *The sun can cross the whole band between two steps.* This goes by its top rate, which can be an overestimate on a tilted planet with an oval orbit.
2. *Halfway through a move, the route is outside the band* by more than 1°. Only the halfway points of the route that's shown are looked at, and `--side` plays no part.
3. *The band is narrower than a pixel,* which is 360° divided by the width. This comes if all routes end, since "no land is in the chosen twilight" may then be said when some is.
4. *Whole time steps may cost the city a call.* This comes if one is missed for the second or third reason.
5. *Drawn land that shares a pixel with sea counts as sea,* so even a causeway that's wider than a pixel can vanish. This comes if any land is lost, and all routes end or a call is missed for a reason other than the second or third.
6. *Whole pixels may cost the city speed.* This comes if a moving city sets out, and then all routes end or it misses a call for one of the last three reasons.

## How long it takes
On four cores, the default takes under a second. Two continents or `--speed 100 --step 7` take about 2 seconds, or 7 to 9 with examples/story.txt, and thousands of lakes take about 5. Four things are slow.
- **A fine map** takes about 10 seconds at width 2880, 30 at 4320 and over 5 minutes at 11520. With long moves, or seas that cut land off, even 1440 can take 30 seconds.
- **Many steps** take time in proportion, and a very fast city or sun needs many. A year of 24-hour days at 900 km/h takes about 12 seconds.
- **Very long moves** are slow when much open land stays out of reach. With `--speed 100 --step 7`, a `--start` that seas cut off takes 20 to 60 seconds.
- **Each call** can add about as long as a run with none, or twice that if it's missed, and more with very long moves. One that's never in twilight for long enough is tried at every step of its dates, even after all routes end. That takes about 12 seconds for a million steps.

## What's proved and what's tested
The proofs are about the map's pixels and the run's time steps, and say nothing of the light between two steps. A route *keeps the rules* if it begins at any `--start`, each stop is on land and in the chosen twilight, and each move is within the city's speed and touches no sea.

**These things are proved.**
- The planet, radius, speed, band, side and duration are taken from the options unchanged.
- The route keeps the rules, even across the map's edge, and no route that keeps them lasts longer.
- The summary begins with the verdict. "The city survives" is said only if the route lasts to the end, and "All routes end" names the first step that no route gets to.
- The pixel that's found for a place is one that it's in or on the edge of, and is land if any of those is.
- Calls never shorten the city's life, or change the verdict or the gold.
- When a call is made, the city arrives within its dates and after the earlier calls, and stays to the end of its rest. When one is missed, no route that lasts longest could make it after the earlier calls that were made. The summary says whether each call is made and, if so, when the city arrives.
- `--every` keeps the first and last steps and those of each call that's made, in order and once each. Without it, all are kept. It doesn't change a row, the planet, the city or the steps, and the summary and the picture are of the whole route.
- On each date's maps, every pixel is exactly one of day, twilight and night, and is shown as land or sea to match its ground. The gold is exactly where the city could be, and the marker is at its stop.
- The summary has cautions 2 to 6 whenever the list above calls for them. Finding that a halfway point is outside the band, that a band is narrow or that drawn land is lost is only tested.

**The proofs trust these parts, which are only tested.** A mistake in one could give a wrong route or verdict.
- They trust the reading of options and files, which pixels are land and where their edges lie. They also trust that `--start` and each call get the pixel that's found for them, and which steps a call's days come to.
- They trust the time of each step, the sun's height at a pixel and whether it's rising.
- They trust a move's length, how far the city can go in a step, and whether a move touches sea.

**Everything else is only tested too.** That includes the reason for a missed call, that a call's date is the earliest, which other rows `--every` keeps, the caution about the sun, and that no caution comes when it isn't due. It also includes every date and figure, the route's line, the whole route's maps, writing the SVG, and that the command hands each option to the right part and saves what comes back. The program isn't proved never to crash, and the route isn't checked again at run time.

The tests compare the sun with Earth's almanac, days and edges with exact arithmetic, and the search and the calls with trying every move and date on hundreds of small planets. Those in src/command/ run the whole command, even with a kill, a failing disk or a second run. The scripts in test/ time the built program, and check the files that it saves against test/model.py, which has its own sun, water and search.

To run all the checks, use `stet prove --thorough` and then `stet test --thorough --scripts`. NOTES.md has the rules that must always hold, and the finer ones that this page leaves out.
