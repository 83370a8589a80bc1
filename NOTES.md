# Notes

## Open questions
- **Is dawn as good as dusk?** The spec says "dusk" in its story and "band of twilight" in its rules. The band is taken as a range of the sun's height, so it has a morning side too.
- **How long must the city last?** The spec doesn't say. The default is one orbit.
- **May the city hop over a strait between two time steps?** The spec only asks for land at each step. The safer answer is taken: it may not.

## Rules that must always hold
1. At every time step, my city is on land.
2. At every time step, my city is inside the band of twilight that I chose.
3. No move is faster than my city's top speed, even across the map's edge or over a pole.
4. My city never crosses water between two steps.
5. If I'm told that all routes end on a date, no route on that map lasts until then.
6. Every pixel is exactly one of day, twilight and night.
