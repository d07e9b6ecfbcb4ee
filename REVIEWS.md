# Reviews

## 2027-01-09, of 1dfff05
Three bugs: two nights that take minutes, and a narrow case in which a neighbor costs an alert its verdict. No alert was lost, nothing panicked, and no alert was wrongly called new or known, outside the gaps listed below.

### What was tried
All of it ran the built program against stand-ins made from demo/services.py.
- 8,400 random nights against a model written for this review: at right ascension 0 and both poles, with exposures that span a ten-minute mark, and with `--settle`. Each was run again with other grouping and overflows, and with searches refused. Candidates and settling always agreed, and a verdict only ever changed to unchecked.
- 12,600 crowded nights against a new model of `--lights`. All agreed.
- Odd files (byte order marks, line endings, stray quotes, repeated columns, a 20 MB cell, a file cut short, the report piped back in), leap seconds, far dates, extreme options and a full disk.
- Odd answers: gzip, cut short, repeated keys, redirects, 429 and 503, and over 16 MB.
- Large nights, with poor orbits, failing searches, the edge of a sky, and up to 1,440 exposures of one field.

### Bugs
Unless it says otherwise, each alert is at 2027-01-09T03:00:00Z with `error` 0.2, and nothing moves. The star catalog is empty, with README.md's limits, and its epoch is that time. The asteroid service has `max_radius` 1, `max_error` 300, `max_rate` 600 and `max_rate_error` 10. "The field" is `ra` 148.5 to 151.5 and `dec` −1.5 to 1.5, and positions are uniformly random.

**1. Failed asteroid searches turn seconds into minutes, where some orbits are poor.**
- Input: ten exposures of 30,000 alerts each, in the field. So are 1,000 asteroids with `error` 0.2, and 40 with `error` 300. The asteroid service answers 400 at once to each search whose `dec` is above 0, and answers the others truly.
- Right: the report in seconds. With no search refused, this night takes 3 s. With the same refusals and without the 40 poor orbits, it takes 2 s. README.md gives about 10 s for 300,000 alerts.
- Seen: 198 s, of which 187 s was the program's own processor time. With 10,000 alerts in each exposure it takes 22 s, so three times the alerts cost nine times as long.

**2. A large `max_error` turns seconds into minutes, though the report is the same.**
- Input: ten exposures of 10,000 alerts each, in the field. There are 50,000 asteroids with `error` 0.2, over `ra` 143 to 157 and `dec` −7 to 7, which is about 250 to a square degree. Answers hold up to 10,000 objects. `/info` gives `max_error` 3600, as it must if even one orbit anywhere in the sky is uncertain by a degree.
- Right: the report in seconds. With `max_error` 300, it takes 1.6 s and 146 asteroid searches.
- Seen: 193 s, nearly all of it the program's own processor time, for 224 searches and a report that's the same byte for byte.

**3. Beside the edge of a service's sky, a neighbor can turn an alert from new to unchecked.**
- Input: the asteroid service has `max_radius` 0.5 and no objects, and answers 404 to a circle whose `dec` plus `radius` is over 10.417.

      id,exposure,time,ra,dec,error,magnitude
      a,e1,2027-01-09T03:00:00Z,150,10,0.2,19
      b,e1,2027-01-09T03:00:00Z,150,9.8,0.2,19

- Right: both are new, with exit 0. By itself `a` is new, after one asteroid search. Rule 2 in NOTES.md says that grouping never changes a match, even beside the edge.
- Seen: with `b` in the file, `a` is unchecked ("it answered with status 404, for sky that it doesn't cover"), with exit 1. `--search-radius 0` doesn't help. With an asteroid at `a`, it goes from known to unchecked in the same way.
- It's rare: with the edge at 10.4171, both are new. NOTES.md also has a line that allows unchecked when "a search of about an arcsecond beside it" crosses the edge, but that disagrees with rule 2 here, since `a` alone needs no such search.

### For the owner to decide
Each of these was seen, and follows the rules as they're written.
1. **`--settle` can give an asteroid to the wrong one of two alerts.** Asteroid `r1` (150, 10, `error` 0.1) is right on alert `a`, and 1.08 arcseconds from `b` (150, 10.0003, `error` 0.3) in the same exposure. `lost` (150, 10.01, `error` 7) fits only `b`. With `--settle 10`, `b` is known as `r1`, and `a` stays ambiguous with `r1` as its one candidate. Nothing in `b`'s entry shows that `r1` fits another alert better. Should a nearer alert stop the settling?
2. **A poor orbit can hide a discovery.** An alert 1,440 arcseconds from an asteroid with `error` 300 is known, if nothing else fits it and that asteroid fits no other alert of its exposure. With two such asteroids, at 36 and 720 arcseconds, `--settle 10` makes it known too. Should a match that far away stay ambiguous?
3. **One very poor orbit stops the whole night.** With `max_error` 7200, every alert is unchecked, and the reason says to "check the time and the error" without naming `/info`.
4. **Limits that are too small can go unnoticed.** With `max_rate` 600, an asteroid that moves at 5400 is in no search for its own alert at 03:04. That alert is new, with exit 0.
5. **A file that's cut in its last cell is believed.** A magnitude of `19.5` that's cut to `1` ranks first, with exit 0.
6. **A vague alert can outrank a real repeat,** without `--lights`. One with `error` 600 and magnitude 22, near three unrelated alerts, ranks above a light of magnitude 15 that was seen twice.
7. **A thin strip of new alerts is slow.** 300,000 with `error` 1, all around the sky between `dec` −0.1 and 0.1, took 73 to 115 s, and 30,000 took 0.7 s. It isn't counted as a bug, since a real night is unlikely to have so many that are new.
