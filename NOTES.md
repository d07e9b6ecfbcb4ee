# Notes

## Rules that must always hold
1. An alert is called new only when both a star catalog and an asteroid service fully covered its surroundings, and nothing that they know of fits it.
2. Grouping searches, or sending them at once, never changes a match, even where right ascension wraps around, at a pole, or beside the edge of a service's sky. It can decide whether an alert is checked, in three ways:
   - A shared search that fails with anything but a 404 leaves all of its alerts unchecked.
   - Neighbors' tiles can cover an alert that alone is unchecked.
   - Which objects are returned decides whether a service is seen to break its limits.
3. One asteroid never explains two alerts in the same exposure.
4. A known object is judged where it was at the alert's instant, with its uncertainty and the alert's both counted.
5. No alert is lost: each is in the report exactly once, by itself or in a light.
6. A service that fails can leave an alert unchecked, but never gives it a different verdict.
7. No alert is called new, known or ambiguous in a run in which a service was seen to break its own limits.
8. Whatever the unused columns are called, the report is the same.
9. With `--lights`, each new alert is in exactly one light, and no other alert is in any.
10. No light has two alerts of one exposure.
11. The lights are the same whatever the order of the rows, and are found as well across right ascension 0 and the poles as anywhere.
12. A settled alert is named for the nearest of the objects that fit it, and its entry shows all of the others.
13. `--settle` never changes the follow-up list.
14. Without `--settle`, no alert is settled, and no entry has `passed_over`.
15. No alert is settled on an asteroid that fits another alert of its exposure as near or nearer.
16. No service ever has more than `--parallel` searches at once.

## Other rules
- The program speaks its own protocol, which README.md gives. Gaia, SkyBoT or the like would need an adapter in front.
- Unless `--settle` settles one, an asteroid that fits two alerts of one exposure leaves both ambiguous, even if one is nearer. So a new object right beside an asteroid is in the ambiguous list, and not in the follow-up list.
- Without `--lights`, new alerts rank by sightings, and then by brightness. An alert with a large error counts every new light within its reach as a sighting, and they count it, so a vague alert can rank above a real repeat.
- One bad row refuses the whole file, before any service is asked. A file with only a header is a quiet night, and an empty file is a mistake. A used column that repeats is refused by name. The last line needs no line ending, so a file that's cut short in its last cell, or between rows, is read as it stands.
- Spaces at the ends of a cell or a column's name are ignored, even inside its quotes, so `ra`, ` ra` and `" ra "` are one name. A space outside the quotes, as in `a, "e1"`, refuses the file.
- An alert that either service didn't cover is unchecked even if the other has a match, since a second match may have been missed. What was found is listed with it.
- Asteroids are asked for at the ten-minute mark nearest to each alert, and moved in a straight line from there. Stars move in a straight line too, so a catalog has to count parallax in its errors.
- A star may explain several alerts of one exposure. Exposures are told apart by name, and not by time.
- When the asteroid service leaves a gap for one alert, that alert still contests the asteroids that were found for its exposure at its own mark. An alert of that exposure at another mark becomes unchecked too, if one of its asteroids could have reached the first alert at the service's `max_rate`.
- An alert is unchecked if a match could be listed over 10 degrees away, or if its own circle is too wide or too crowded, and one of its own tiles of about an arcsecond still overflows or crosses the edge of the service's sky.
- Alerts past the edge of a service's sky cost about two searches each, since each has to be refused by itself. Those that share tiles are refused together.
- An alert whose surroundings end within some arcseconds of the edge of a service's sky is searched for by itself, so it gets the verdict that it would alone. So is one that reaches a shared tile of an arcsecond that overflows, which costs a dozen or more searches for each such alert.
- A row with a missing or impossible field makes its whole answer unreadable. That costs only the alerts that share its search, even if another of its rows is beyond a limit. An answer for the wrong epoch, or with an object outside the circle, can be read.
- A speed that's over `max_rate` by less than a billionth counts as at the limit, since it's worked out from two rates.
- Once a service has broken a limit, its other searches are canceled. The reason gives the first object that was seen to, and replaces any other reason for that service.
- A group's tiles are sent in batches, which start at one and grow with each complete answer. If one tile leaves a gap, the rest of its batch is still searched.
- An answer of over 16 MB counts as an overflow.
- A call has 30 seconds, and is tried up to three times. A service that's unavailable for ten calls in a row is asked nothing more in that run.
- A 500 never makes the program give up on a service, since a late report is better than losing the sky that does answer.
- Without `--lights`, each sighting of a new light has its own place in the follow-up list. Ties in rank go by id, and the other lists keep the input's order.
- In linking, misses are rounded to a millionth before they're compared or summed, so that the ids settle a tie and rounding in the arithmetic doesn't. For the same reason, a separation that's within 0.00000001 arcseconds of what `--sigmas` or `--link-rate` allows is at the limit.
- Ids are compared byte by byte, so `a10` comes before `a9`.
- The alerts of a still light may be any time apart, or at one instant.
- With `--lights`, the summary ends with their count, as in `8 new, 0 ambiguous, 0 known, 0 unchecked, 3 lights`.
- A still or single light keeps its alert's own figures, unrounded, except that `ra` 360 is written as 0. No `magnitude` is rounded.
- `--settle` compares the printed separations as decimals, so 0.9 is exactly 3 times 0.3, and isn't more. A nearest candidate at 0 settles the alert for any N, if no other is at 0.
