# Is That Light New
Checks a night's sky alerts against a star catalog and an asteroid service, and ranks the ones that nothing known explains. Nearby alerts share a circular search, and a search that overflows is subdivided. Each object that comes back is moved to the alert's instant. It fits if it's then within 5 standard deviations, counting the alert's error, the object's, and the error of its motion.

## Running it
Build it with `stet build`, and try it on a made-up sky, which the script serves while the command runs:

    python3 demo/with_services.py tmp/main demo/alerts.csv --observatory I41

For a real night, set `STARS_URL` and `ASTEROIDS_URL` to [your services](#the-services), and run it without the script. `--help` lists the options.

The alerts are a CSV file, or `-` for standard input, with these columns in any order. Each has to be there just once. Others are ignored, even if their names repeat.

| Column | Holds |
|-|-|
| `id` | A name that no other alert has |
| `exposure` | The name of the image that it was found in |
| `time` | When it was seen, in RFC 3339, as in `2027-01-09T03:03:00Z` |
| `ra`, `dec` | Its position, in degrees |
| `error` | One standard deviation of that position, in arcseconds |
| `magnitude` | Its brightness |

The report is JSON on standard output, with a line for each alert, in one of four lists, unless you [rank lights](#ranking-lights). Separations are in arcseconds.

| List | Has the alerts for which |
|-|-|
| `follow_up` | Nothing fits. Those seen as new in the most exposures (`sightings`) rank first, and then the brightest |
| `ambiguous` | More than one object fits (`several_objects`), or an asteroid also fits another alert of the same exposure (`shared_asteroid`). In that case one of the alerts may be new, so give them a look |
| `known` | Just one object fits, or you asked to [settle](#settling-ambiguous-alerts) on one that's far the nearest |
| `unchecked` | A service didn't cover the surroundings, or an asteroid that fits may also fit an alert of the same exposure that wasn't covered. `stars` or `asteroids` says why |

It exits with 0 if every alert was checked, 1 if the report has unchecked alerts, 2 for a mistake in the input, the options or the addresses, and 3 if the report couldn't be written.

## Settling ambiguous alerts
An asteroid with a poor orbit fits almost anything near it. With `--settle N`, an ambiguous alert that has two or more candidates is listed as known instead, if every other candidate is more than N times as far away as the nearest. That goes by `separation` as it's printed, and not by `sigmas`. Stars and asteroids count alike, and a tie for nearest settles nothing. To try it, add `--settle 1.4` to the command above.

    {"alert":"a","exposure":"e1","object":{"kind":"asteroid","id":"r1","separation":0.36,"sigmas":1.61},"passed_over":[{"kind":"asteroid","id":"lost","separation":36,"sigmas":0.12}]}

Only a settled entry has `passed_over`, which lists the other candidates as the ambiguous entry would. Settled alerts keep the input's order among the known ones, and the summary counts them as known. The follow-up list, the searches and the exit code are the same, with or without `--lights`. N has to be finite and at least 1, and a bad value exits with 2 before any service is asked.

**The nearest object isn't always the right one.** An asteroid with a poor orbit can be far from where it's listed, so it may be the true source though another object is nearer. It can also happen to be listed right beside an alert that's something else, even something new. The smaller N is, the more of these are settled wrongly, so look at `passed_over` where it matters.

**One asteroid still never explains two alerts of one exposure.** An alert isn't settled on an asteroid that also fits another alert of its exposure at the same or a smaller `separation`, as printed. It keeps the entry that it has without the option, even if that other alert is unchecked. If two would otherwise be settled on one asteroid, both stay ambiguous, even the nearer. If the nearest would, and a further, unchecked alert of that exposure might have been too, the first is unchecked as well, since its verdict depends on what was missed:

    "asteroids": "its nearest asteroid may also settle an unchecked alert"

## Ranking lights
With `--lights`, `follow_up` has an entry for each light, made from the new alerts alone. The other lists, the searches and the exit code are the same, and the summary on standard error also counts the lights. To try it, add `--lights` to the command above.

    {"rank":1,"kind":"moving","alerts":["m1","m2","m3","m4"],"time":"2027-01-09T03:45:00Z","ra":0.02,"dec":0,"error":0.2,"east_rate":144,"north_rate":0,"magnitude":19.9,"sightings":4}

A *miss* is a separation divided by the root of the two errors' summed squares, and an alert fits if its miss is at most `--sigmas`. Where several of one exposure fit, the smallest miss is taken, and then the first id. An alert whose error is over `--link-error` arcseconds (2 by default) joins no other.

| `kind` | Is made of |
|-|-|
| `still` | An alert, with one from each other exposure that has no smaller an error and fits its position. It needs two alerts |
| `moving` | Two ends from different exposures, over zero and at most two hours apart, with one alert from each other exposure that's between them in time and fits their path. One of those has to be from 0.1 to 0.9 of the way. The path is a great circle, at a steady speed of at most `--link-rate` arcseconds an hour (600 by default). At a fraction f of the way, its error is the root of ((1 − f) × first's error)² + (f × last's error)² |
| `single` | An alert that's left over |

The best possible light is made first, and then the best among the alerts that remain. Best means most alerts, then still before moving, then the smallest sum of squared misses, and then the first sorted list of ids.

`alerts` go by time and then id, `sightings` counts them, and `magnitude` is their brightest. Lights rank by most sightings, then brightest, and then the id that begins `alerts`. `time` is the last alert's, in UTC, or for every light that of `--at TIME` (RFC 3339), which says when you'll observe. A moving light gives its path's position, error and rates at `time`, even beyond its ends. Its rates are as an asteroid service gives them, with degrees rounded to six places and arcseconds to three. Any other light gives the position and error of its alert with the smallest error, and no rates.

Both limits have to be finite and at least 0. A bad value, or any of the three options without `--lights`, exits with 2 before any service is asked.

**Chance can link unrelated alerts.** Three that happen to line up are a moving light, with nothing to mark it as false, and it can take an alert from a real light that has fewer sightings or larger misses. So trust four sightings far more than three.

**Crowding costs both time and false links.** Ten times the alerts in the same sky make about a thousand times as many chance lines, and take over 50 times as long. A higher `--link-rate` costs as crowding does, and vaguer alerts or a higher `--sigmas` make more false links. These nights each have 60,000 new alerts with errors of 0.2 arcseconds, in four visits over two hours. 20,000 belong to real lights, and the rest are junk.

| Square degrees | Seconds that linking adds | False moving lights |
|-:|-:|-:|
| 150 | 1 | 15 |
| 15 | 6 | 1,300 |
| 3 | 46 | 7,800 |

A pile of alerts at one spot is slow too: 300 copies of an alert in each of four exposures took 17 seconds.

## The services
Both answer two GETs with JSON, and the asteroid service also gets `observatory=CODE` in each query. Positions and radii are in degrees, in the same frame as the alerts, and errors are one standard deviation in arcseconds. Rates are arcseconds on the sky (so `east_rate` includes cos dec), a Julian year for stars and an hour for asteroids. demo/services.py is a small example.

`/info` gives the largest radius that may be searched, and limits that none of the service's objects exceeds. Those decide how far around an alert has to be searched, so **"new" is only as true as they are.** `max_rate` limits the speed that `east_rate` and `north_rate` make together. Only the star catalog gives an `epoch`, which is the instant that its positions are for. So a catalog without one covers no alert, and nor does an asteroid service with one, and neither is sent a search. A null `epoch` counts as none. **A wrong service at `ASTEROIDS_URL` can't be caught if it gives no `epoch`,** and a known asteroid can then be called new.

    {"epoch": "2016-01-01T00:00:00Z", "max_radius": 1, "max_error": 0.1, "max_rate": 10.5, "max_rate_error": 0.01}

`/search?ra=…&dec=…&radius=…&epoch=…` gives every object that's in the circle at that epoch, or else says that it's `truncated`, and then needs no other field. For a circle that reaches into sky that it doesn't cover, a service has to answer 404, and not with a list. The alerts in it are then searched for in smaller circles, down to one each, even if they're at one position. Any other error leaves them all unchecked. It may round the positions that it lists by up to an arcsecond, **if each object's `error` counts that rounding.** Otherwise a known object can be called new. An `id` has to name one object, and be the same in every answer.

    {"epoch": "2016-01-01T00:00:00Z", "truncated": false, "objects": [
      {"id": "runaway", "ra": 359.99, "dec": 5, "error": 0.02, "east_rate": 8, "north_rate": 0, "rate_error": 0}]}

**A service that breaks its own limits covers no alert in that run,** since none of its searches is then known to have been wide enough. One object beyond `max_error`, `max_rate` or `max_rate_error` is enough, in any complete answer that can be read, whatever else is wrong with that answer. Every alert is then unchecked, and lists only what the other service found. The reason names the object, the limit and both figures, in the units of `/info`, so that you can correct it and run again. An object that's exactly at a limit is allowed, and nothing in a truncated answer counts. **An object that no search happens to return can't be caught,** so its alert can still be called new.

    "asteroids": "its /info says that max_rate is 600, but it lists fast at 3600"

## What's proved, and what's only tested
An alert's *surroundings* are the circle in which an object that fits it could be listed, going by `/info`. A circle that's too wide or too crowded is searched in smaller pieces, called *tiles*. Asteroids are asked for at the ten-minute *mark* that's nearest to the alert's time.

**Proved of the searches,** however they're grouped or divided, and whatever a service answers:
- An `/info` that can be read is accepted exactly when it has an `epoch` for the stars, or none for the asteroids. One that's refused is sent no search.
- Grouping puts each alert that it's given in one group, whose circle holds the alert's surroundings.
- A service covers an alert only if it gave complete answers for all of the surroundings, in one circle or in tiles, at its epoch or the alert's mark.
- A covered alert's candidates include each object in those answers that fits it, unless it's listed beyond the surroundings, or beyond those for narrower limits that the object is within. None is there twice, and none is there that doesn't fit.
- A broken limit is noticed exactly when an answer that was read lists an object beyond one, whatever else is wrong with that answer. Once a search reports one, the service covers no alert, and nothing that it listed is kept.
- If the asteroid service covered one alert of an exposure and missed another at the same mark, the missed one gains each of the covered one's asteroids that fits it. It gains none that doesn't fit. If their marks differ, the first stays covered only if its asteroids were too far away to reach the missed one.

**Proved of the report,** given what was found:
- Each alert that was read is listed exactly once, and nothing else is listed.
- An alert is listed for follow-up exactly when both services covered it and nothing fits, and with its own position and magnitude.
- An alert is listed as known only when both services covered it. Unless it's settled, just one object fits, and the entry names that object.
- An alert is settled only with `--settle`, and when several objects fit. It's named for the one whose printed separation is less than any other's, and `passed_over` has just the others.
- The known list never names one asteroid for two alerts of the same exposure, with or without `--settle`.
- If a covered alert's only candidate is an asteroid, it's known exactly when that asteroid wasn't found to fit another alert of its exposure.
- A settled alert's asteroid wasn't found to fit another alert of its exposure at the same or a smaller printed separation.
- An ambiguous entry gives a true reason, and an unchecked one says which service left a gap. Both name just the objects that were found for their own alert.
- `--settle` can also list a covered alert as unchecked, but only if it has several candidates, and another alert of the night wasn't covered.

Those would hold if `--settle` settled nothing, or ignored N. Which alerts it settles or leaves unchecked is only tested, and so is that it changes no other entry, nor the follow-up list's order. The tests compare it with a slow model, also while searches are refused.

**Proved of the lights,** which `--lights` prints in place of that follow-up list:
- Each new alert is in exactly one light, and no other alert is in any.
- No light has two alerts of one exposure.

Both would hold if every light were single. Which alerts are linked is only tested, and so are a light's figures and rank, and that the order of the rows doesn't matter. The tests compare the linking with a model that tries every possibility afresh after each light, on crowded and shuffled nights, across right ascension 0 and at both poles.

**Where the proofs stop.**
- They take the geometry on trust: separations and motion, that whatever fits is listed within the surroundings for any limits that it's within, that a circle's tiles cover it, and which mark is nearest. So it's only tested that the printed separations, which `--settle` goes by, are right.
- They start once an answer's rows have been turned into objects, and end at the report's lists. It's only tested that every row becomes an object, with its rates in the right units.
- The steps are proved one by one. Some of the handing on is only tested, such as that a broken limit which is noticed is then reported, and that the report is made from what the searches found.
- They would allow an alert to be left unchecked for no good reason.

So "grouping never changes a match" and "a failing service never changes a verdict" are each partly proved, and only tested as a whole. It's only tested that beside the edge of a sky, or a clump that overflows the smallest tile, an alert that's covered by itself is covered among neighbors too. Where an answer can only hold a few arcseconds of sky, their tiles may also happen to cover one that its own wouldn't.

**Only tested:** all that the proofs take on trust or leave out, and also the HTTP calls and giving up on a service, which answers count as complete and readable, that each is held to its own service's `/info`, the reason that's given for a broken limit, that the options take effect, that no service has more than `--parallel` searches at once and that sending them at once changes no finding, the sightings and the order of the ranking, and reading and writing the formats.

The tests compare the program with a model that matches every alert against every object. They do that across right ascension 0 and at both poles, at 2, 5 and 12 standard deviations, and on nights of several marks, with exposures that span them. They also run it against failing services, where each alert has to keep its verdict or become unchecked, and against services with a hole in their sky, where each alert that's clear of it has to keep its verdict, even in a tight cluster across the edge, or at one position with a vaguer alert. In clusters that share tiles, each alert has to match just as it does alone, however narrowly it clears the edge. Against a service that's seen to break a limit, no alert may keep one.

The program has only met stand-in services, against which 300,000 alerts took about 10 seconds and 230 MB, or 15 seconds when all were in one field of 80,000 stars. With a `max_error` of a degree, 100,000 alerts took under 2 seconds. A large night can still take minutes if many asteroid searches fail among poor orbits, or if the edge of a service's sky runs through surroundings that are degrees wide, which took 140,000 searches for those 100,000.

**Checked on every call:** a complete answer is for the epoch that was asked for, and its objects are within an arcsecond of the circle. If not, that search has failed, and the alerts that share it are unchecked. As with any failed search, so may be another alert of the same exposure, if they could share an asteroid. The run would also stop with a panic if an alert were left out of every search. Nothing can check that an answer which says that it's complete really is.
