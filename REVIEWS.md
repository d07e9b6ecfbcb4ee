# Reviews

## 2027-01-09, of 1dfff05
Three bugs: two nights that take minutes, and a narrow case in which a neighbor costs an alert its verdict. No alert was lost, nothing panicked, and no alert was wrongly called new or known, outside the gaps listed below.

### What was tried
All of it ran the built program against stand-ins made from demo/services.py.
- 8,400 random nights against a model written for this review: at right ascension 0 and both poles, with exposures that span a ten-minute mark, and with `--settle`. Each was run again with other grouping and overflows, and with searches refused. Candidates and settling always agreed, and a verdict only ever changed to unchecked.
- 12,600 crowded nights against a new model of `--lights`. All agreed.
- Odd files (byte order marks, line endings, stray quotes, repeated columns, a 20 MB cell, a file cut short, the report piped back in), leap seconds, far dates, extreme options and a full disk.
- Odd answers: gzip, cut short, repeated keys, redirects, 429 and 503, and over 16 MB.
- Large nights, with poor orbits, failing searches, the edge of a sky, and up to 1,440 exposures of one field.

### Bugs
Unless it says otherwise, each alert is at 2027-01-09T03:00:00Z with `error` 0.2, and nothing moves. The star catalog is empty, with README.md's limits, and its epoch is that time. The asteroid service has `max_radius` 1, `max_error` 300, `max_rate` 600 and `max_rate_error` 10. "The field" is `ra` 148.5 to 151.5 and `dec` −1.5 to 1.5, and positions are uniformly random.

**1. Failed asteroid searches turn seconds into minutes, where some orbits are poor.**
- Input: ten exposures of 30,000 alerts each, in the field. So are 1,000 asteroids with `error` 0.2, and 40 with `error` 300. The asteroid service answers 400 at once to each search whose `dec` is above 0, and answers the others truly.
- Right: the report in seconds. With no search refused, this night takes 3 s. With the same refusals and without the 40 poor orbits, it takes 2 s. README.md gives about 10 s for 300,000 alerts.
- Seen: 198 s, of which 187 s was the program's own processor time. With 10,000 alerts in each exposure it takes 22 s, so three times the alerts cost nine times as long.

**2. A large `max_error` turns seconds into minutes, though the report is the same.**
- Input: ten exposures of 10,000 alerts each, in the field. There are 50,000 asteroids with `error` 0.2, over `ra` 143 to 157 and `dec` −7 to 7, which is about 250 to a square degree. Answers hold up to 10,000 objects. `/info` gives `max_error` 3600, as it must if even one orbit anywhere in the sky is uncertain by a degree.
- Right: the report in seconds. With `max_error` 300, it takes 1.6 s and 146 asteroid searches.
- Seen: 193 s, nearly all of it the program's own processor time, for 224 searches and a report that's the same byte for byte.

**3. Beside the edge of a service's sky, a neighbor can turn an alert from new to unchecked.**
- Input: the asteroid service has `max_radius` 0.5 and no objects, and answers 404 to a circle whose `dec` plus `radius` is over 10.417.

      id,exposure,time,ra,dec,error,magnitude
      a,e1,2027-01-09T03:00:00Z,150,10,0.2,19
      b,e1,2027-01-09T03:00:00Z,150,9.8,0.2,19

- Right: both are new, with exit 0. By itself `a` is new, after one asteroid search. Rule 2 in NOTES.md says that grouping never changes a match, even beside the edge.
- Seen: with `b` in the file, `a` is unchecked ("it answered with status 404, for sky that it doesn't cover"), with exit 1. `--search-radius 0` doesn't help. With an asteroid at `a`, it goes from known to unchecked in the same way.
- It's rare: with the edge at 10.4171, both are new. NOTES.md also has a line that allows unchecked when "a search of about an arcsecond beside it" crosses the edge, but that disagrees with rule 2 here, since `a` alone needs no such search.

### For the owner to decide
Each of these was seen, and follows the rules as they're written.
1. **`--settle` can give an asteroid to the wrong one of two alerts.** Asteroid `r1` (150, 10, `error` 0.1) is right on alert `a`, and 1.08 arcseconds from `b` (150, 10.0003, `error` 0.3) in the same exposure. `lost` (150, 10.01, `error` 7) fits only `b`. With `--settle 10`, `b` is known as `r1`, and `a` stays ambiguous with `r1` as its one candidate. Nothing in `b`'s entry shows that `r1` fits another alert better. Should a nearer alert stop the settling?
2. **A poor orbit can hide a discovery.** An alert 1,440 arcseconds from an asteroid with `error` 300 is known, if nothing else fits it and that asteroid fits no other alert of its exposure. With two such asteroids, at 36 and 720 arcseconds, `--settle 10` makes it known too. Should a match that far away stay ambiguous?
3. **One very poor orbit stops the whole night.** With `max_error` 7200, every alert is unchecked, and the reason says to "check the time and the error" without naming `/info`.
4. **Limits that are too small can go unnoticed.** With `max_rate` 600, an asteroid that moves at 5400 is in no search for its own alert at 03:04. That alert is new, with exit 0.
5. **A file that's cut in its last cell is believed.** A magnitude of `19.5` that's cut to `1` ranks first, with exit 0.
6. **A vague alert can outrank a real repeat,** without `--lights`. One with `error` 600 and magnitude 22, near three unrelated alerts, ranks above a light of magnitude 15 that was seen twice.
7. **A thin strip of new alerts is slow.** 300,000 with `error` 1, all around the sky between `dec` −0.1 and 0.1, took 73 to 115 s, and 30,000 took 0.7 s. It isn't counted as a bug, since a real night is unlikely to have so many that are new.

## 2027-01-09, a second review, of ea8be1a
The code is the same as above, so this looked where that review didn't. Four more bugs: three nights that take minutes, and a file that's wrongly refused. No alert was lost, nothing panicked, and no alert was wrongly called new or known, outside the gaps listed below.

### What was tried
All of it ran the built program against stand-ins made from demo/services.py.
- 16,400 random nights with holes and edges in both skies, a small `max_radius`, overflows, moving objects and alerts at one position, also at both poles. Every covered alert had the model's candidates, none was covered across an edge, and none was unchecked for an edge over 2 arcseconds from its surroundings.
- Services that are slow, hang, trickle, limit their rate, drop connections, go away for some seconds, or break a limit while other searches hang. Searches were counted, and so was how many ran at once.
- `--lights` on long series of one field, of up to 3,600 exposures: still, straight and curved tracks, outliers, uneven errors and close pairs.
- 3,000 headers with odd unused columns. Odd spellings of numbers, times, ids and epochs, nulls and wrong types in answers, addresses with a query, and odd observatory codes.
- Signals during a run, few file descriptors, and a linked file that's emptied while in use.

### Bugs
Unless it says otherwise, each alert is at 2027-01-09T03:00:00Z with `error` 0.2, and positions are uniformly random. Both services are empty, and have the limits in demo/services.py.

**1. `--parallel` does nothing for one crowded field, so it takes minutes.**
- Input: 2,000 alerts in `ra` 149.7 to 150.3 and `dec` −0.3 to 0.3. The catalog has README.md's `/info`, and 80,000 stars in `ra` 149.65 to 150.35 and `dec` −0.35 to 0.35. It truncates above 2,000 objects, and takes half a second over each search, however many it's sent at once. Run with `--parallel 32`.
- Right: about 10 s. `--help` says that the option is "how many searches each service is sent at once". With `--search-radius 0.1` added, the same report takes 10 s, for 432 searches, with 32 at once.
- Seen: 261 s, just as with `--parallel 1`. The catalog got 495 searches, and never two at once.

**2. Past the edge of a sky, alerts can cost 50 searches each, where NOTES.md says about two.**
- Input: 150 positions in `ra` 150 to 151 and `dec` 10 to 11, each with an alert in `e1` at 03:00 and one in `e2` at 03:01, at the same coordinates. The asteroid service has `max_radius` 0.25 and `max_error` 300. It takes 50 ms over each search, and answers 404 to any circle that reaches above `dec` 0.
- Right: all are unchecked, after about 600 asteroid searches. With `max_radius` 1, it takes 586 and 9 s.
- Seen: the same report, after 14,976 searches and 220 s. With 1,000 positions, it's 125,287 searches. With each second alert moved 0.00001 degrees north, the 150 still take 2,355 searches.

**3. `--lights` takes minutes over one asteroid that's followed in short exposures.**
- Input: 3,600 exposures, 2 s apart, each with one alert. After h hours, it's 300h arcseconds east of (150, 10) and 3h² north, with a scatter of 0.2 each way. That's a near asteroid whose track bends a little, watched for two hours. There's no other alert.
- Right: the report in seconds. Without `--lights` it takes 0.1 s, and a still light in the same exposures takes 3 s with it. README.md warns of crowding and of many copies in an exposure, and this has neither.
- Seen: 326 s, all of it the program's own processor time. A straight track takes 64 s, and the same track in half as many exposures takes 8 s, so twice the sightings cost eight times as long.

**4. Minor: spaces beside a quoted cell refuse the whole file.**
- Input:

      id,exposure,time,ra,dec,error,magnitude
      a, "e1", 2027-01-09T03:00:00Z, 150, 10, 0.2, 19

- Right: `a` is new, with exit 0. NOTES.md says that "spaces around a cell or a column's name are ignored", and makes no exception for quotes.
- Seen: exit 2, with "an unquoted cell contains a quote, on line 2 (put the whole cell in quotes…)". A quoted name in the header is refused too, and so is a space after a closing quote.

### For the owner to decide
Each of these was seen, and follows the rules as they're written.
1. **The catalog's address in both variables goes unnoticed.** With `ASTEROIDS_URL` set to `STARS_URL`, and a catalog that answers for any epoch, as the demo's does, an alert right on a known asteroid is new, with exit 0. README.md says that only the catalog's `/info` has an `epoch`. Should an asteroid service that gives one be refused?
2. **A rate limit leaves alerts unchecked, though the service says when to come back.** Of 300 scattered alerts, against 10 calls a second with `Retry-After: 1`, 3 and 10 were unchecked in two runs, and none with `--parallel 1`. Against 60 calls in two minutes, the run ended after 0.4 s with 41 of 100 unchecked. Should it wait?
3. **A higher `--parallel` turns a short outage into a lost night.** Five seconds of 503s left 6 of 500 scattered alerts unchecked by default, and 452 with `--parallel 32`, where the service was given up on.
4. **A service that hangs takes six minutes to give up on,** and nothing is printed meanwhile. That was 370 s for 100 scattered alerts. When an answer trickles in, the reason speaks of a timeout of "10 s by default", though it's 30.
5. **One asteroid can fill the top of the follow-up list.** At 30 arcseconds an hour, seen every ten minutes for four hours, it's three moving lights, of 13, 8 and 3 sightings. Nothing shows that they're one. Should lights on one path be joined beyond two hours?

### For whoever tests next
`Body.after` in demo/services.py moves a body but keeps its east and north rates, which is wrong close to a pole. It made the program seem to miss asteroids there, until the rates were turned in this review's copy.
