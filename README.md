# Following the Twilight

Maps day, twilight and night on an invented planet, and finds a route for a city that has to keep moving to stay in the twilight. If there's no such route, it gives the date when the last one ends.

## Running it
Build it with `stet build -o tmp/twilight`. With no options, it invents a planet:

    $ tmp/twilight
    The city survives to day 360 (year 2, northern spring).
    One route goes 78,468 km from 68.75°S 107.75°W to 42.25°S 98.25°E, at up to 15.99 km/h.
    In each step of 41.54 hours, the city can go 664.6 km. A pixel is 55.6 km tall.
    Saved maps.svg and route.csv in twilight-maps.

- **maps.svg** opens in a browser. It has the whole route, and then nine dates, each as a flat map and from above both poles. Gold marks everywhere that the city could be by then.
- **route.csv** has the city's place, its speed and the sun's height at every time step.

Here is a planet with drawn seas, and then a city that needs dusk, has a set start and doesn't make it:

    tmp/twilight --seas examples/inland-seas.txt --tilt 35 --day 200 --year 500 --eccentricity 0.3 --speed 9
    tmp/twilight --seas examples/inland-seas.txt --side dusk --band -6 2 --start 20 92 --speed 10

`--help` lists every option. Times are in Earth days, angles in degrees and speeds in km/h. `--day` is the average time from noon to noon, so for a planet that keeps one face to its sun, give a huge one, such as `1e9`. Day 0 is the northern spring equinox, with noon at 0°E and sunset at 90°E.

To draw seas, write lines of equal length, with `#` for land and `.` or `~` for sea. The drawing is stretched from pole to pole, and from 180°W to 180°E. Without one, `--seed` and `--sea-percent` invent the seas.

## How exact it is
The city moves between the centers of pixels, along great circles that touch no sea. So the verdict is for that map and those time steps. Rounding moves down to whole pixels costs some speed, most of all for a slow city under a fast sun, and the summary cautions you when it may matter. A larger `--width` settles a close call.

On four cores the default takes about a second. `--width 4320` takes about a minute, and a year of 24-hour days at 900 km/h about 20 seconds. A very fast city or sun needs many steps, and takes longer in proportion.

## What's proved, checked and tested
**Proved**
- Each height of the sun is exactly one of day (above the band), twilight (in it) and night (below it).
- No route outlasts the search: if any route keeps the rules until some step, the search gets that far too. This takes as given which pixels are land in the chosen twilight, the test for water along a move, and the table of which pixels are one move apart. Those three are only tested.
- The columns between two pixels are counted the shorter way around, even across the map's edge.

**Checked on every run,** before anything is saved: each stop of the route is on land and in the chosen twilight, and each move is within the city's speed and touches no sea.

**Only tested**
- The sun's position, against Earth's almanac and a separate program.
- Distances, and the search as a whole, against trying every move on 400 small planets.
- Water along a move, against walking the arc in small steps.
- Reading the options and the drawing, that the route begins at `--start`, and all that's printed or saved. test/routes.py checks every stop and move in route.csv, and that each pixel of a saved map is painted once, as what it is.
