# Reviews

## 2027-01-08, at c6ba88b
One bug, in running time. I saw no wrong verdict, route or row, and no panic.

### Bug: weekly steps for a fast city take minutes on the default map
- **Input:** `--speed 100 --sea-percent 71 --step 7`, which is 52 steps at the default width, with Earth's share of sea.
- **Right answer:** the verdict in seconds. The same planet and city take 2 seconds with `--step 1`, and 2 with no `--step`, which is 25 times as many steps. README.md warns of a long `--step` only "on a fine map", and gives 2 seconds for `--step 10` at this width.
- **What it did:** it printed nothing for 121 seconds, and 143 on another try, on four cores. Then it gave the same verdict as those runs.
- **Also seen:** with the default seas, `--speed 100 --step 7` takes 78 seconds, against 3 with `--sea-percent 0`. With `--calls examples/story.txt` added, I stopped it after 280 seconds.

### For the owner to decide
README.md or NOTES.md allows each of these, but they could hurt a writer.
1. **Whole steps can lose a call, with a misleading reason and no caution.** With `--sea-percent 0`, the call `Camp, 0.2, 96, rest 3.5` is missed because "it isn't in the chosen twilight for long enough". The place has five twilights of 3.9 to 5.5 days that year, but the rest is rounded up to three steps, or 5.2 days. With `--step 0.5`, the call is made. Neither the summary nor README.md suggests a shorter step for this reason. Should they?
2. **The default step can pin the city to its pixel.** `--eccentricity 0.99 --duration 60` says that all routes end on day 13.343, by a route of 0 km, since a step allows 1.6 km and a pixel is 55.6 km tall. With `--step 1`, it survives. The caution does say "up to 100%", but advises only a larger `--width`. Should it suggest a longer step, or the default allow one pixel?
3. **A surviving route can cross invented water, with no caution.** The route for `--seed 21 --sea-percent 50` goes through 50.3°S 165.11°W on day 23.7, which is sea at `--width 2880`. Should a pixel with any invented sea in it be sea, as with a drawing?
4. **A call that's never in twilight for long enough is tried long after all routes end.** `--day 1 --year 90000` takes 26 seconds, and 72 with the one call `Old Mine, -35.5, 140, rest 3`. Is the exact reason worth the wait?
5. **A failed save loses the last route.** If maps.svg can't be saved (I made it a folder), the run exits with 3 and leaves the earlier route.csv empty, without saying so. Should it say so, or keep the old pair?
6. **A call named `=1+1` goes into route.csv as typed,** where a spreadsheet may run it. That matters only if lists of calls come from other people.

### What I tried
- About 3,000 random small planets, with drawn seas, calls and `--every`, against my own sun and exact fractions. I checked each stop's light and side, each move's speed and water, the halfway caution, years and seasons, calls' dates and the rows kept. The verdict was the same without calls, and the summary and picture without `--every`.
- Light all along the moves of five routes that had no caution. None strayed by over 0.1°.
- The options' edges: tilts around 90°, a locked planet, no land, no speed, the widest band, widths 4 to 2880, and the limits of `--every`, `--maps` and `--seed`. I didn't try the largest width. I stopped `--radius 10` and `--eccentricity 0.9999` after 100 seconds, as they need very many steps.
- Calls at the poles and the map's edge, repeated, and 100 at once. Names with markup, control characters, Hebrew and Japanese. The picture in a browser.
- Drawings with CR LF, a byte-order mark or a last line cut short. Input from a pipe or a link, and the program's own files as input. Four runs at once into one folder, 25 times, and a full standard output.
