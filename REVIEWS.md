# Reviews

Both bugs below are fixed, and so are gaps 1, 7 and 8. The owner has left the other gaps as they are.

## 2027-01-08, at c6ba88b
One bug, in running time. I saw no wrong verdict, route or row, and no panic.

### Bug: weekly steps for a fast city take minutes on the default map
- **Input:** `--speed 100 --sea-percent 71 --step 7`, which is 52 steps at the default width, with Earth's share of sea.
- **Right answer:** the verdict in seconds. The same planet and city take 2 seconds with `--step 1`, and 2 with no `--step`, which is 25 times as many steps. README.md warns of a long `--step` only "on a fine map", and gives 2 seconds for `--step 10` at this width.
- **What it did:** it printed nothing for 121 seconds, and 143 on another try, on four cores. Then it gave the same verdict as those runs.
- **Also seen:** with the default seas, `--speed 100 --step 7` takes 78 seconds, against 3 with `--sea-percent 0`. With `--calls examples/story.txt` added, I stopped it after 280 seconds.

### For the owner to decide
README.md or NOTES.md allows each of these, but they could hurt a writer.
1. **Whole steps can lose a call, with a misleading reason and no caution.** With `--sea-percent 0`, the call `Camp, 0.2, 96, rest 3.5` is missed because "it isn't in the chosen twilight for long enough". The place has five twilights of 3.9 to 5.5 days that year, but the rest is rounded up to three steps, or 5.2 days. With `--step 0.5`, the call is made. Neither the summary nor README.md suggests a shorter step for this reason. Should they?
2. **The default step can pin the city to its pixel.** `--eccentricity 0.99 --duration 60` says that all routes end on day 13.343, by a route of 0 km, since a step allows 1.6 km and a pixel is 55.6 km tall. With `--step 1`, it survives. The caution does say "up to 100%", but advises only a larger `--width`. Should it suggest a longer step, or the default allow one pixel?
3. **A surviving route can cross invented water, with no caution.** The route for `--seed 21 --sea-percent 50` goes through 50.3°S 165.11°W on day 23.7, which is sea at `--width 2880`. Should a pixel with any invented sea in it be sea, as with a drawing?
4. **A call that's never in twilight for long enough is tried long after all routes end.** `--day 1 --year 90000` takes 26 seconds, and 72 with the one call `Old Mine, -35.5, 140, rest 3`. Is the exact reason worth the wait?
5. **A failed save loses the last route.** If maps.svg can't be saved (I made it a folder), the run exits with 3 and leaves the earlier route.csv empty, without saying so. Should it say so, or keep the old pair?
6. **A call named `=1+1` goes into route.csv as typed,** where a spreadsheet may run it. That matters only if lists of calls come from other people.

### What I tried
- About 3,000 random small planets, with drawn seas, calls and `--every`, against my own sun and exact fractions. I checked each stop's light and side, each move's speed and water, the halfway caution, years and seasons, calls' dates and the rows kept. The verdict was the same without calls, and the summary and picture without `--every`.
- Light all along the moves of five routes that had no caution. None strayed by over 0.1°.
- The options' edges: tilts around 90°, a locked planet, no land, no speed, the widest band, widths 4 to 2880, and the limits of `--every`, `--maps` and `--seed`. I didn't try the largest width. I stopped `--radius 10` and `--eccentricity 0.9999` after 100 seconds, as they need very many steps.
- Calls at the poles and the map's edge, repeated, and 100 at once. Names with markup, control characters, Hebrew and Japanese. The picture in a browser.
- Drawings with CR LF, a byte-order mark or a last line cut short. Input from a pipe or a link, and the program's own files as input. Four runs at once into one folder, 25 times, and a full standard output.

## 2027-01-08, second review, at 7fb57f9
One more bug, again in running time, but with every option at its default. I saw no panic, and no answer that README.md or NOTES.md rules out. The code is the same as in the review above.

### Bug: a drawing of two continents takes nearly nine minutes
- **Input:** `--seas two.txt` and no other option. The file is the one line `###########.###########.`, which is two continents parted by two seas from pole to pole.
- **Right answer:** the verdict in seconds. The city can't cross between the continents, and each takes under a second by itself, as `###########.............` and `............###########.`. README.md gives about a second for the default, and doesn't say that a drawing can be slow.
- **What it did:** it printed nothing for 517 seconds, on four cores. Then it gave the same summary as the second continent alone. It took 21 seconds at `--width 360`.
- **Also seen,** with the default width, speed and step:
  - A polar island. The drawing has 60 lines of 120 `#`, but line 2 is all sea. It takes 37 seconds, and 173 with `--calls examples/story.txt`.
  - Lake country. The drawing is 360 by 180, with 30% of its cells sea at random. It takes 69 seconds.

### For the owner to decide
README.md or NOTES.md allows each of these, but they could hurt a writer.

7. **Drawn land that's wider than a pixel can vanish, with no caution.** Draw 250 lines of 500 `.`, but make line 124 all land. That's a causeway around the world, 80 km wide, and a pixel is 55.6 km. The verdict is "All routes end on day 0 … no land is in the chosen twilight". At `--width 1440`, the city survives. README.md warns only of land that's narrower than a pixel. Should a run say when the map loses drawn land?
8. **A port exactly on a drawn coast is on land or at sea by rounding.** `###################.....` has a coast at 105°E, which is a pixel's edge at widths 720 and 4320. With `--duration 2 --band -20 0`, the call `Port, 10, 105` is missed as "at sea" at 720, and made at 4320. At 720, a port on an east coast at 60°E is on land, and one at 90°E is at sea. Should a place on an edge go to the land?
9. **A city that needs dusk can spend days at dawn, with no `--step` and no caution.** The route for `--day 1e9 --tilt 10 --eccentricity 0 --sea-percent 0 --side dusk --speed 2` has a rising sun for 11 days in all, between its stops. With `--step 5` I found none, and the verdict is the same. README.md tells of crossing to dawn only for a fast city with a long `--step`. Should the halfway caution look at `--side`?
10. **The width that README.md advises for a close call takes 18 minutes.** That's `--width 11520` on the default planet, against 29 seconds at 2880, and nothing is printed meanwhile. The longest time in README.md is about a minute. Should it give this one, or the command show its progress?

### What I tried
- Times for drawn straits, canals, lakes, a polar island, a rough Earth and a drawing of 4320 by 2160. Times for 120 invented planets, of which none took over 3 seconds.
- About 1,600 random planets at width 360 with default steps, including locked and tipped ones, and each `--side`. About 930 survived with no caution. By my own check of seven points on each move, with test/model.py's sun, none of those strayed over 1.1° from the band. None was told that all routes end at twice the speed.
- Mercury, Venus, the Moon and Mars. Widths 11520 and 23040 (1.5 GB, for one day), but not the largest. `--maps 209`. The picture in a browser at width 1002, with a tilt of 80° and calls.
- Starts and calls on pixels' edges. Lists of calls with a spreadsheet's quotes or empty cells, bare CRs, Latin-1, invisible characters, `inf`, `nan`, and dates at and past the end.
- An `--out` that's empty, nested, a link, a dangling link or a file, or that has `..` in it. A list of calls that's hard-linked to route.csv. SIGINT and SIGTERM during the search.
