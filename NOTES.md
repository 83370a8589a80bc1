# Notes

## Rules that must always hold
1. At every time step, my city is on land.
2. At every time step, my city is inside the band of twilight that I chose.
3. No move is faster than my city's top speed, even across the map's edge or over a pole.
4. My city never crosses water between two steps, so it never hops a strait.
5. If I'm told that all routes end on a date, no route on that map, with those time steps, lasts until then.
6. Every pixel is exactly one of day, twilight and night.
7. I'm never told that the twilight left my moving city behind without being told how much speed the pixels may have cost it.
8. A finer map brings my city closer to its true speed. Without `--step`, from width 720 up, four times the width at least halves the share that the pixels may cost (before its cap of 100%), and doesn't lengthen the steps.
9. A route in route.csv is always the one in the maps.svg beside it.
10. If my route is more than 1° outside the band halfway through a move, I'm told.
11. The picture has the same cautions as the summary.
12. When I'm told of a call, route.csv has the city at that place on those dates, by a route that keeps every rule above.
13. If I'm told that a call is missed, no route that lasts longest could make it after the earlier calls that were made.
14. Asking for calls never shortens my city's life.
15. `--every` only drops rows from route.csv. It never changes a row that's kept, the verdict, the route that's chosen or the picture.
16. If a call is missed because no time step is within its dates, or because it isn't in twilight for long enough, I'm told that whole time steps may have cost it. The other reasons bring no caution about time steps, even if shorter ones would make the call. If lost drawn land may have cost me a call or my city, I'm told.
17. A place on the edge of a pixel of land is never said to be at sea.

## Other rules
### The planet and the route
- A pixel's light is that of its center, with no refraction. Both ends of the band are twilight, and it's dusk wherever the sun isn't rising.
- With invented seas, a pixel is land if its center is. A move can't touch even the corner of a pixel of sea.
- A move between opposite points of the globe goes by the north pole, both for water and for its halfway point.
- A place that ties with a pixel's edge as typed, to about 16 digits, goes to a pixel there that's land, if any is. Of the choices it takes the southern and then the eastern, whatever their light, even across the map's edge. A pole is inside the first or last row.
- Time steps are equal, and divide the duration. Without `--step`, the sun moves at most half of the band or 10° in one, whichever is less, and the city at most 12 pixels' height. Above width 720, that 12 is multiplied by √(width / 720).
- A day that ties with a step as typed, to about 14 digits, counts as that step. That goes for a call's days and for the multiples of `--every`, which use a step's true time and not the rounded day in its row.
- Of the routes that last longest and make the calls on their dates, the one shown favors short moves and the middle of the band, and ends at dusk and near the equator if it can. It needn't be the shortest.

### Calls
- The earlier calls' dates may move to let a later one be made. The route makes the first call as early as the others allow, then the second, and so on. Only the sixth reason for a miss depends on the other calls.
- To arrive, the city only has to be on the call's pixel, at least a step after the call before has ended. It may have been there already, so the first call can be on day 0, and two calls in a row can be at one place.
- A call's `by` limits its arrival, and its rest may go on past that.

### The summary and the files
- A small figure gets enough decimal places for two digits. A speed that would round to more than the city's top speed is given as that top speed.
- A date that's just on the start of a year or a season is in the new one. The fifth reason for a miss gives its date.
- The caution about the sun can come a little early, and never late. The one about halfway points gives the worst, to the nearest degree, and counts staying put as a move.
- The share in the caution about whole pixels is √2 times a pixel's height, over the distance that the city can go in a step. A city with a speed of 0, or with nowhere to stand on day 0, never gets that caution.
- When all routes end, the maps and the route are still saved, up to the last step that has one.
- With calls, route.csv has a last column, `call`, with the name from arrival to the end of the rest. A name is quoted if it needs to be, and is otherwise just as typed, even if a spreadsheet would take it for a formula.
- maps.svg has the cautions above the verdict, and lists the calls. On the whole route's maps, a call that's made has a green diamond and one that's missed has a white cross, even if the city has nowhere to start. Calls with the same name, pixel and result share one mark. A long name is wrapped and never shortened, and names that don't fit on a map go below it.
- With `--every`, the last line gives both counts of rows even if none is dropped or there are none. They leave out the header, and have no commas.
- A run replaces the two files in its folder, and runs that share a folder take turns to save. One that fails or is killed while it saves may leave route.csv empty.

### Refusals
- `--start` is refused if the city can't stand at the center of its pixel on day 0. A refusal for its light or side says that it goes by that center.
- A call's north and east have the same limits as `--start`, and `--every` has the same as `--step`. `rest`, `from` and `by` are in lower case, with a space before the figure. Blank lines count toward a line's number.
- Input is refused if it needs over 4 billion steps, or over 10 billion of the planet's days and years together, since the numbers wouldn't hold them.
- A run is refused if either file that it would save is its own `--seas` or `--calls`.
- The exit code is 0 for either verdict, 2 for bad input, and 3 if a file can't be saved. If the files are saved but the summary can't be printed, it's 101, or 141 for a closed pipe.
