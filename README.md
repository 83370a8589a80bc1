# Following the Twilight

Maps day, twilight and night on an invented planet, and finds a route for a city that has to keep moving to stay in the twilight. If there's no such route, it gives the date when the last one ends.

## Running it
Build it with `stet build -o tmp/twilight`. With no options, it invents a planet:

    $ tmp/twilight
    The city survives to day 360 (year 2, northern spring).
    One route goes 78,468 km from 68.75°S 107.75°W to 42.25°S 98.25°E, at up to 15.99 km/h.
    In each step of 41.54 hours, the city can go 664.6 km. A pixel is 55.6 km tall.
    Saved maps.svg and route.csv in twilight-maps.

- **maps.svg** opens in a browser. It has the whole route, and then nine dates, each as a flat map and from above both poles. Gold marks everywhere that the city could be by then.
- **route.csv** has the city's place, its speed and the sun's height at every time step, unless `--every` thins it.

Here is a planet with drawn seas, and then a city that needs dusk, has a set start and doesn't make it:

    tmp/twilight --seas examples/inland-seas.txt --tilt 35 --day 200 --year 500 --eccentricity 0.3 --speed 9
    tmp/twilight --seas examples/inland-seas.txt --side dusk --band -6 2 --start 20 92 --speed 10

`--help` lists every option. Times are in Earth days, angles in degrees and speeds in km/h. `--day` is the average time from noon to noon, so for a planet that keeps one face to its sun, give a huge one, such as `1e9`. Day 0 is the northern spring equinox, with noon at 0°E. It's usually sunset at 90°E then. But with a long day on an oval orbit, the sun can go backward for a while, as on Mercury, and be rising there.

To draw seas, write lines of equal length, with `#` for land and `.` or `~` for sea. The drawing is stretched from pole to pole, and from 180°W to 180°E. Without one, `--seed` and `--sea-percent` invent the seas.

`--start` and each call go to the center of their pixel. One that's exactly on an edge or a corner goes to a pixel there that's land, if any is, and of those to the southern and then the eastern. That holds across the map's edge too. A pole counts as inside the first or last row.

## Calling at places
`--calls` takes a file of places for the city to call at, in order. This is examples/story.txt:

    Salt Gate, 54.2, 99.2
    Old Mine, -35.5, 140, rest 3, from 100, by 200
    Pearl Bank, 0.2, 30.2
    Far Wells, 60, -60

Each line has a name with no commas, then north and east. `rest` is how long to stay, and `from` and `by` are the first and last days to arrive. Those three are optional, and may come in any order.

    $ tmp/twilight --calls examples/story.txt
    The city survives to day 360 (year 2, northern spring).
    One route goes 93,643 km from 54.25°N 99.25°E to 74.25°N 112.75°E, at up to 16 km/h.
    Calls at Salt Gate on day 0 (year 1, northern spring).
    Calls at Old Mine on day 152.31 (year 1, northern summer), and stays until day 155.77.
    Misses Pearl Bank: it's at sea.
    Calls at Far Wells on day 346.15 (year 1, northern winter).
    In each step of 41.54 hours, the city can go 664.6 km. A pixel is 55.6 km tall.
    Saved maps.svg and route.csv in twilight-maps.

**Survival comes first,** so the verdict and the gold are the same as with no calls. Going down the list, a call is made if some route that lasts longest can make it after those made so far, on whatever dates. The route shown makes the first of them as early as the others allow, then the second, and so on. A rest takes whole steps, all in twilight, and the next call is at least a step later.

A missed call gets the first of these reasons that applies. Only the last depends on the other calls. A shorter `--step` may help with the second and third, and a faster city or a finer map with the last three.
1. It's at sea.
2. No time step is within its dates.
3. It isn't in the chosen twilight for long enough within its dates.
4. No route gets there in time.
5. After calling there, all routes end sooner. The date is given.
6. It doesn't fit after the calls before it.

route.csv gains a last column, `call`, with the name from arrival to the end of the rest. maps.svg lists the calls, and marks each place on the whole route's maps, with a green diamond if it's made and a white cross if it's missed.

## A shorter route.csv
`--every DAYS` keeps the row of the first time step on or after day 0, DAYS, twice DAYS and so on. It also keeps the route's last row, whether or not the city survives. So with steps of one day, `--duration 24 --every 7` keeps days 0, 7, 14, 21 and 24. The last line printed says how many rows were saved, out of how many there would be without it:

    $ tmp/twilight --every 30 | tail -1
    Saved maps.svg and route.csv (13 of 209 rows) in twilight-maps.

With `--calls`, each call that's made keeps its rows too, from its arrival to the end of its rest, and they count as saved.

The verdict, the route and maps.svg are the same as without `--every`, and so is each row that's kept. So `km_per_hour` is the speed of the one move that ends at that step, and not an average since the row above. The city needn't go straight from one row to the next.

## How exact it is
The city moves between the centers of pixels, along great circles that touch no sea. So the verdict is for that map and those time steps.

**"The city survives"** comes with a route that never exceeds the city's speed. But the city has to be in the band only at each step, so it may stray in between. With a long `--step`, a fast one can even cross from dusk to dawn. And an invented sea that's narrower than a pixel can be missed.

**"All routes end"** may come too soon, or be said of a city that could really last. A move has to end at a pixel's center, which can cost a share of the city's speed: up to √2 times a pixel's height, over the distance that the city can go in one step. Whenever a moving city's routes end after day 0, a caution in the summary and on the maps gives that share. Without `--step`, it's 12% or more at widths up to 720, and much more for a slow city under a fast sun. It counts only the speed that's lost on open land. A city can also be stopped by a neck of land or a band that's narrower than a pixel, or by a coast that bends within one move.

**To settle a close call,** leave out `--step` and try four times the width: 2880, and then 11520. From 720 up, each such try at least halves the share (though the caution shows 100% at most), and never lengthens the steps. A small rise in width can go either way, and the same verdict at two widths confirms nothing while the city's lead is less than the share. Where twilight moves at 13.9 km/h, a city of 14.6 km/h is left behind at width 720 and survives at 2880. One of 14.2 km/h is left behind at both, and survives at 11520.

There's also a quicker check. Raise `--speed` until, less the share in its caution, it's still above your city's. If all routes still end, lost speed isn't what ends them.

**Cautions** say when a verdict may come from the steps or the pixels, and not from the planet. They're in the summary, and above the verdict in maps.svg, in this order:
- *The sun can cross the whole band between two steps,* at its top rate. On a tilted planet with an oval orbit, that rate can be an overestimate.
- *Halfway through a move, the route is outside the band* by more than 1°, with either verdict. The figure is the worst one, to the nearest degree. Staying put counts as a move, and `--side` plays no part. Only the halfway points of the route that's shown are looked at, so it can stray at other moments with no caution.
- *The band is narrower than a pixel,* which is 360° divided by the width, and all routes end. Such a band can fall between the pixels' centers, so "no land is in the chosen twilight" may be said when some is.
- *Whole time steps may cost the city a call,* whenever one is missed for the second or third reason. A rest is rounded up to whole steps, and a call's dates can fall between two.
- *Drawn land that shares a pixel with sea counts as sea,* so even a causeway that's wider than a pixel can vanish. This is said if any pixel on the map overlaps both, and either all routes end or a call is missed for a reason other than the second or third.
- *Whole pixels may cost the city speed,* as above. A call that's missed for one of the last three reasons brings this too, even if the city survives.

## How long it takes
On four cores the default takes under a second. Two continents, a polar island or `--speed 100 --step 7` take about 2 seconds, and a drawing with thousands of lakes about 5. These are still slow:
- **A fine map.** `--width 2880` takes about 10 seconds, 4320 about 30, and 11520 over 5 minutes. Seas that cut land off make it worse, and so do long moves: at 1440, two continents, thousands of lakes or `--speed 100 --sea-percent 71 --step 7` take 20 to 30 seconds.
- **Many steps,** which a very fast city or sun needs. The time grows in proportion, and a year of 24-hour days at 900 km/h takes about 12 seconds.
- **Very long moves, when much open land stays out of reach.** With `--speed 100 --step 7`, a `--start` on one of two continents takes 20 seconds, and one north of a canal around the world takes a minute.
- **Calls.** Each can add about as long as a run with none, or twice that if it's missed. It can add more with very long moves, since the search goes on from a call as from a `--start`. With examples/story.txt, two continents or `--speed 100 --step 7` take 7 to 9 seconds. A call that's never in twilight for long enough is tried at every step of its dates, even after all routes end, which takes about 12 seconds for a million steps.

## What's proved and what's tested
The proofs are about the map's pixels and the run's time steps. A route has one stop at each step, at a pixel's center. It *keeps the rules* if it begins at `--start` when that's given, each stop is on land and in the chosen twilight, and each move is within the city's speed and touches no sea. Nothing is proved about the light between two stops.

**Proved**
- The planet, radius, speed, band, side and duration are taken from the options unchanged.
- The route keeps the rules, even across the map's edge, and no route that keeps them lasts longer.
- The pixel that's found for a place is one that it's in or on the edge of, and is land if any of those is.
- The summary begins with the verdict. "The city survives" is said only if the route lasts to the end. "All routes end" names the first step that no route gets to.
- Calls never shorten the city's life, or change the verdict or the gold.
- When a call is made, the city arrives within its dates and after the earlier calls have ended. It stays on that pixel to the end of its rest.
- When a call is missed, no route that lasts longest could make it after the earlier calls that were made, on any dates.
- The summary says whether each call is made and, if so, when the city arrives.
- `--every` keeps the route's first and last steps, and every step of each call that's made. The steps that it keeps are in order, and none comes twice. Without it, all are kept.
- A step's row in route.csv is the same whichever other steps are kept.
- `--every` doesn't change the planet, the city or the time steps. The summary and the picture are of the whole route.
- On each date's maps, the gold is exactly where a route that keeps the rules could be on that date, and the marker is at the city's stop.
- On each date's maps, each pixel is exactly one of day (sun above the band), twilight (in it) and night (below it), and is shown as land or sea to match its ground.
- The summary has the caution about whole pixels if a moving city's routes end after day 0. It also has it if a moving city with somewhere to start misses a call for one of the last three reasons.
- The summary has the caution about halfway points if one is found to be over 1° outside the band. It has the caution about a narrow band if all routes end and the band is found to be narrower than a pixel.
- The summary has the caution about time steps if a call is missed for the second or third reason. It has the one about drawn land if some is found to be lost, and all routes end or a call is missed for another reason.

**Where the proofs stop**

The proofs trust these parts, which are only tested. A mistake in one could give a wrong route or verdict.
- **The input:** reading the options and files, which pixels are land, where the pixels' edges lie in degrees, that `--start` and each call get the pixel that's found for them, and which steps a call's days come to.
- **The sun:** the time of each step, and the sun's height at a pixel and whether it's rising.
- **Moves:** a move's length, how far the city can go in a step, and whether a move touches sea.

These are only tested too:
- **Choices:** which pixel of land a place on an edge goes to, the reason given for a missed call, that a call's date is the earliest, and which other steps `--every` keeps.
- **Cautions:** finding that a halfway point is outside the band, that a band is narrow or that drawn land is lost, that a caution is left out when it isn't due, every caution's figure, and all of the caution about the sun.
- **The output:** turning a step into a date, the figures and names in a row, the route's line, the whole route's maps, and writing the SVG.
- **The command as a whole:** that it hands each option to the right part, and prints and saves what comes back. So it's only tested that a whole run gives the same answer with and without `--every`.

The proofs are about runs that finish. The program isn't proved never to crash, and the route isn't checked again at run time.

**What the tests check**
- The sun's position, against Earth's almanac and a separate program, and dawn and dusk against how that position changes. With no tilt and a round orbit, that it's dawn west of noon for days of every size.
- Distances and the speed's limit, against the angle between vectors, including across the edge and over a pole.
- Water along a move, against walking the arc in small steps on grids up to 60 pixels wide, and that a pixel is sea just if some drawn sea overlaps it.
- The search as a whole, against trying every move on 400 small planets, and 12 larger ones with many lakes.
- The pixel of a call or a start that's on or just off an edge, against exact arithmetic.
- Reading the list of calls, and turning its days into steps, against exact arithmetic.
- Each call's date, or its reason for being missed, against trying every choice of dates on 600 small planets. That the route is the usual one if no call is made.
- Which days `--every` keeps, against exact arithmetic, and the counts of rows in the last line. That a whole run with it has the same summary, picture and rows as one without.
- The share in the caution about whole pixels. That a city on the equator survives if it outruns the twilight by more than that share, and that four times the width at least halves it.
- When the caution about the sun is given, against how fast the sun's position changes.
- Which routes get the caution about halfway points, and its figure, against walking half of each move on small planets. That such a point is half of the move's length from each end, even between opposite points.
- Which bands are narrower than a pixel, against exact arithmetic.
- Which runs get the cautions about time steps and drawn land, on small planets with drawings of many sizes.
- That the picture has the summary's cautions, in the same words and order.
- That a kill, a failing disk or a second run never leaves a route beside another run's picture.
- That extreme options don't crash a run.
- Reading the options, which of the longest routes is shown, and all else that's printed or saved.

Three scripts check the saved files against test/model.py, which has its own sun, its own test for water and its own search:
- test/routes.py checks every stop and move in route.csv, the caution about halfway points, and each pixel of the last flat map, at widths from 240 to 1440. Its journeys include `--side`, `--start` and a tilt over 90°.
- test/pictures.py reads every row of maps.svg in all three views, at width 120. It checks the color of each pixel against the legend, including the gold, and the route's line, the markers, the captions and the stylesheet. It also checks that the heading has room for up to six cautions. With ten calls, it checks their list, their marks, and that each name is whole and clear of the edges, the markers and the other names.
- test/calls.py tries every choice of dates for drawn lists of calls, at width 120, and checks the summary's lines and route.csv.

test/ten_calls.py checks that ten calls on the default planet take under 30 times as long as none. test/slow_seas.py checks that continents, islands, canals and lakes, with short moves and long ones, take under 30 times as long as no seas.

test/thinning.py thins routes of over 20,000 steps, and checks the rows against exact fractions.
