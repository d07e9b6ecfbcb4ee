# Notes

## Rules that must always hold
1. An alert is called new only when both a star catalog and an asteroid service fully covered its surroundings, and nothing that they know of fits it.
2. Grouping searches, or sending them at once, never changes a match, even where right ascension wraps around, at a pole, or beside the edge of a service's sky. It can decide whether an alert is checked, in three ways:
   - A shared search that fails with anything but a 404 leaves all of its alerts unchecked.
   - Neighbors' tiles can cover an alert that alone is unchecked.
   - Which objects are returned decides whether a service is seen to break its limits.
3. One asteroid never explains two alerts in the same exposure, and never settles one if it fits another there as near or nearer.
4. A known object is judged where it was at the alert's instant, with its uncertainty and the alert's both counted.
5. No alert is lost: each is in the report exactly once. With `--lights`, each new alert is in a light, and no other alert is in any.
6. A service that fails can leave an alert unchecked, but never gives it a different verdict. One that's seen to break its own limits leaves every alert of the run unchecked.
7. No light has two alerts of one exposure.
8. The lights are the same whatever the order of the rows, and are found as well across right ascension 0 and the poles as anywhere.
9. A settled alert is named for the nearest of the objects that fit it, and its entry shows all of the others. Only an ambiguous alert is settled, so the follow-up list never depends on `--settle`.
10. Whatever the unused columns are called, the report is the same.
11. No service ever has more than `--parallel` searches at once.

## Other rules
### The file
- One bad row refuses the whole file, before any service is asked. A used column that repeats is refused by name.
- A file with only a header is a quiet night, and an empty file is a mistake. The last line needs no line ending.
- Spaces at the ends of a cell or a column's name are ignored, even inside its quotes, so `ra`, ` ra` and `" ra "` are one name. A space outside the quotes, as in `a, "e1"`, refuses the file.

### Verdicts and order
- An alert that either service didn't cover is unchecked even if the other has a match, since a second match may have been missed. What was found is listed with it.
- A star may explain several alerts of one exposure. Exposures are told apart by name, and not by time.
- A gap in the asteroids for one alert makes another of its exposure unchecked if that one is at another mark, and one of its asteroids could have reached the first at the service's `max_rate`.
- Ties in rank go by id, and ids are always compared byte by byte, so `a10` comes before `a9`. The other lists keep the input's order.
- `--settle` compares the printed separations as decimals, so 0.9 is exactly 3 times 0.3, and isn't more. A nearest candidate at 0 settles the alert for any N, if no other is at 0.

### Searches
- An alert whose own circle is too wide or too crowded is unchecked if one of its own tiles of about an arcsecond still overflows, or crosses the edge of the service's sky.
- An alert that shares tiles is searched for by itself if its surroundings end within some arcseconds of an edge, or reach a shared tile of an arcsecond that overflows. The latter costs a dozen or more searches for each such alert.
- Alerts past an edge cost about two searches each, since each has to be refused by itself. Those that share tiles are refused together.
- A group's tiles are sent in batches, which start at one and grow with each complete answer. If one tile leaves a gap, the rest of its batch is still searched.
- An answer of over 16 MB counts as an overflow.

### Services that fail
- A call has 30 seconds, and is tried up to three times. A service that's unavailable for ten calls in a row is asked nothing more in that run. A 500 doesn't count, since a late report is better than losing the sky that does answer.
- A row with a missing or impossible field makes its whole answer unreadable. That costs only the alerts that share its search, even if another of its rows is beyond a limit. An answer for the wrong epoch, or with an object outside the circle, can be read.
- A speed that's over `max_rate` by less than a billionth counts as at the limit, since it's worked out from two rates.
- Once a service has broken a limit, its other searches are canceled. The reason gives the first object that was seen to, and replaces any other reason for that service.

### Lights
- Misses are rounded to a millionth before they're compared or summed, so that the ids break a tie and rounding in the arithmetic doesn't. For the same reason, a separation that's within 0.00000001 arcseconds of what `--sigmas` or `--link-rate` allows is at the limit.
- The alerts of a still light may be any time apart, or at one instant.
- A still or single light keeps its alert's own figures, unrounded, except that `ra` 360 is written as 0. No `magnitude` is rounded.
