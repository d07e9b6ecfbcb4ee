# Is That Light New
An observatory flags thousands of points of light each night. These are called *alerts*, and most of them are stars and asteroids that are already known. This command checks a night's alerts against a star catalog and an asteroid service, and ranks the ones that nothing known explains, so that you know where to point a telescope next.

It asks both services for the objects around the alerts, and moves each object to the instant when the alert was seen. The object *fits* if it's then within 5 standard deviations, counting the alert's error, the object's, and the error of its motion. An alert is called new only if both services covered all of the sky around it, and nothing fits.

Read the [known limits](#known-limits) before you rely on it.

## An example
You need `stet` and Python 3. From the top of the project, build the program, and run it on a made-up sky, which the script serves while the command runs:

    stet build
    python3 demo/with_services.py tmp/main demo/alerts.csv --observatory I41

The input, demo/alerts.csv, has eight alerts from two exposures:

    id,exposure,time,ra,dec,error,magnitude
    a1,e1,2027-01-09T03:03:00Z,0.01460,5.00003,0.2,12.1
    a2,e1,2027-01-09T03:03:00Z,359.89950,4.90002,0.2,19.4
    a3,e1,2027-01-09T03:03:00Z,0.10008,5.10000,0.2,16.0
    a4,e1,2027-01-09T03:03:00Z,0.05000,4.80000,0.2,20.2
    a5,e1,2027-01-09T03:03:00Z,0.05100,4.80150,0.2,20.6
    a6,e1,2027-01-09T03:03:00Z,359.99996,5.20000,0.2,18.9
    a7,e2,2027-01-09T03:41:00Z,0.00003,5.20002,0.2,18.7
    a8,e2,2027-01-09T03:41:00Z,0.21000,4.95000,0.2,17.5

The program prints this report on standard output:

    {
      "follow_up": [
        {"rank":1,"alert":"a7","ra":0.00003,"dec":5.20002,"magnitude":18.7,"sightings":2},
        {"rank":2,"alert":"a6","ra":359.99996,"dec":5.2,"magnitude":18.9,"sightings":2},
        {"rank":3,"alert":"a8","ra":0.21,"dec":4.95,"magnitude":17.5,"sightings":1}
      ],
      "ambiguous": [
        {"alert":"a3","reason":"several_objects","candidates":[{"kind":"star","id":"double-a","separation":0.287,"sigmas":1.43},{"kind":"star","id":"double-b","separation":0.43,"sigmas":2.14}]},
        {"alert":"a4","reason":"shared_asteroid","candidates":[{"kind":"asteroid","id":"2026 YB","separation":3,"sigmas":1.49}]},
        {"alert":"a5","reason":"shared_asteroid","candidates":[{"kind":"asteroid","id":"2026 YB","separation":4.316,"sigmas":2.15}]}
      ],
      "known": [
        {"alert":"a1","exposure":"e1","object":{"kind":"star","id":"runaway","separation":0.117,"sigmas":0.58}},
        {"alert":"a2","exposure":"e1","object":{"kind":"asteroid","id":"2019 QX","separation":0.072,"sigmas":0.2}}
      ],
      "unchecked": []
    }

It also prints a summary on standard error:

    3 new, 3 ambiguous, 2 known, 0 unchecked

Alerts `a7` and `a6` are one new light that was seen in both exposures, so they rank above `a8`, which is brighter but was seen once. Both stars of a double fit `a3`. One asteroid fits both `a4` and `a5`, and can only be one of them. Alert `a1` is a star that has moved 88 arcseconds since it was cataloged, and `a2` is an asteroid.

## Checking a real night
Set `STARS_URL` and `ASTEROIDS_URL` to [your services](#the-services), and run the program without the script. `--observatory` is the code that the asteroid service knows your observatory by.

    STARS_URL=https://stars.example ASTEROIDS_URL=https://asteroids.example tmp/main night.csv --observatory I41

`--sigmas` sets how many standard deviations away a match may be. Nearby alerts share one search of up to `--search-radius` degrees, and `--parallel` sets how many searches each service is sent at once. `--help` lists all of the options and their defaults.

The alerts are a CSV file, or `-` for standard input, with these columns in any order. Each has to be there just once. Other columns are ignored, even if their names repeat.

| Column | Holds |
|-|-|
| `id` | A name that no other alert has |
| `exposure` | The name of the image that it was found in |
| `time` | When it was seen, in RFC 3339, as in `2027-01-09T03:03:00Z` |
| `ra`, `dec` | Its position, in degrees |
| `error` | One standard deviation of that position, in arcseconds |
| `magnitude` | Its brightness |

The report is JSON, with a line for each alert, in one of four lists, unless you [rank lights](#ranking-lights). Separations are in arcseconds.

| List | Has the alerts for which |
|-|-|
| `follow_up` | Nothing fits. Those seen as new in the most exposures (`sightings`) rank first, and then the brightest |
| `ambiguous` | More than one object fits (`several_objects`), or an asteroid also fits another alert of the same exposure (`shared_asteroid`), whichever is nearer. In that case one of the alerts may be new, so give them a look |
| `known` | Just one object fits, or you asked to [settle](#settling-ambiguous-alerts) on one that's far the nearest |
| `unchecked` | A service didn't cover the surroundings, or an asteroid that fits may also fit an alert of the same exposure that wasn't covered. `stars` or `asteroids` says why |

The program exits with 0 if every alert was checked, 1 if the report has unchecked alerts, 2 for a mistake in the input, the options or the addresses, and 3 if the report couldn't be written.

## Settling ambiguous alerts
An asteroid with a poor orbit fits almost anything near it. With `--settle N`, an ambiguous alert that has two or more candidates is listed as known instead, if every other candidate is more than N times as far away as the nearest. That goes by `separation` as it's printed, and not by `sigmas`. Stars and asteroids count alike, and a tie for nearest settles nothing. To try it, add `--settle 1.4` to the example, and `a3` becomes known:

    {"alert":"a3","exposure":"e1","object":{"kind":"star","id":"double-a","separation":0.287,"sigmas":1.43},"passed_over":[{"kind":"star","id":"double-b","separation":0.43,"sigmas":2.14}]}

Only a settled entry has `passed_over`, which lists the other candidates as the ambiguous entry would. Settled alerts keep the input's order among the known ones, and the summary counts them as known. The option doesn't change the follow-up list, the searches or the exit code, and it can be used with `--lights`. N has to be finite and at least 1, and a bad value exits with 2 before any service is asked.

One asteroid never explains two alerts of one exposure, even with this option. An alert isn't settled on an asteroid that also fits another alert of its exposure at the same or a smaller `separation`, as printed. It keeps the entry that it has without the option, even if that other alert is unchecked. If two would otherwise be settled on one asteroid, both stay ambiguous, even the nearer. If the nearest would, and a further, unchecked alert of that exposure might have been too, the first is unchecked as well, since its verdict depends on what was missed:

    "asteroids": "its nearest asteroid may also settle an unchecked alert"

## Ranking lights
With `--lights`, `follow_up` has an entry for each light, made from the new alerts alone. The other lists, the searches and the exit code are the same, and the summary on standard error ends with the number of lights. To try it, add `--lights` to the example, and `a6` and `a7` become one light:

    {"rank":1,"kind":"still","alerts":["a6","a7"],"time":"2027-01-09T03:41:00Z","ra":359.99996,"dec":5.2,"error":0.2,"magnitude":18.7,"sightings":2}

The example has no moving light, whose entry would look like this:

    {"rank":1,"kind":"moving","alerts":["m1","m2","m3","m4"],"time":"2027-01-09T03:45:00Z","ra":0.02,"dec":0,"error":0.2,"east_rate":144,"north_rate":0,"magnitude":19.9,"sightings":4}

A *miss* is a separation divided by the root of the two errors' summed squares, and an alert fits if its miss is at most `--sigmas`. Where several of one exposure fit, the smallest miss is taken, and then the first id. An alert whose error is over `--link-error` arcseconds (2 by default) joins no other.

| `kind` | Is made of |
|-|-|
| `still` | An alert, with one from each other exposure that has no smaller an error and fits its position. It needs two alerts |
| `moving` | Two ends from different exposures, over zero and at most two hours apart, with one alert from each other exposure that's between them in time and fits their path. One of those has to be from 0.1 to 0.9 of the way. The path is a great circle, at a steady speed of at most `--link-rate` arcseconds an hour (600 by default). At a fraction f of the way, its error is the root of ((1 − f) × first's error)² + (f × last's error)² |
| `single` | An alert that's left over |

The best possible light is made first, and then the best among the alerts that remain. Best means most alerts, then still before moving, then the smallest sum of squared misses, and then the first sorted list of ids.

`alerts` go by time and then id, `sightings` counts them, and `magnitude` is their brightest. Lights rank by most sightings, then brightest, and then the id that begins `alerts`. `time` is the last alert's, in UTC, or for every light that of `--at TIME` (RFC 3339), which says when you'll observe. A moving light gives its path's position, error and rates at `time`, even beyond its ends. Its rates are as an asteroid service gives them, with degrees rounded to six places and arcseconds to three. Any other light gives the position and error of its alert with the smallest error, and no rates.

Both limits have to be finite and at least 0. A bad value, or any of the three options without `--lights`, exits with 2 before any service is asked.

## The services
Both answer two GETs with JSON, and the asteroid service also gets `observatory=CODE` in each query. Positions and radii are in degrees, in the same frame as the alerts, and errors are one standard deviation in arcseconds. Rates are arcseconds on the sky (so `east_rate` includes cos dec), a Julian year for stars and an hour for asteroids. The program moves stars and asteroids in straight lines, so a catalog has to count parallax in its errors. demo/services.py is a small example of both services.

`/info` gives the largest radius that may be searched, and limits that none of the service's objects exceeds. Those decide how far around an alert has to be searched. `max_rate` limits the speed that `east_rate` and `north_rate` make together. Only the star catalog gives an `epoch`, which is the instant that its positions are for. So a catalog without one covers no alert, and nor does an asteroid service with one, and neither is sent a search. A null `epoch` counts as none.

    {"epoch": "2016-01-01T00:00:00Z", "max_radius": 1, "max_error": 0.1, "max_rate": 10.5, "max_rate_error": 0.01}

`/search?ra=…&dec=…&radius=…&epoch=…` gives every object that's in the circle at that epoch, or else says that it's `truncated`, and then needs no other field. The program then asks for smaller circles. It asks for asteroids at the ten-minute *mark* that's nearest to each alert's time. For a circle that reaches into sky that it doesn't cover, a service has to answer 404, and not with a list. The alerts in it are then searched for in smaller circles, down to one each, even if they're at one position. Any other error leaves them all unchecked. It may round the positions that it lists by up to an arcsecond, **if each object's `error` counts that rounding.** Otherwise a known object can be called new. An `id` has to name one object, and be the same in every answer.

    {"epoch": "2016-01-01T00:00:00Z", "truncated": false, "objects": [
      {"id": "runaway", "ra": 359.99, "dec": 5, "error": 0.02, "east_rate": 8, "north_rate": 0, "rate_error": 0}]}

**A service that breaks its own limits covers no alert in that run,** since none of its searches is then known to have been wide enough. One object beyond `max_error`, `max_rate` or `max_rate_error` is enough, in any complete answer that can be read, whatever else is wrong with that answer. Every alert is then unchecked, and lists only what the other service found. The reason names the object, the limit and both figures, in the units of `/info`, so that you can correct it and run again. An object that's exactly at a limit is allowed, and nothing in a truncated answer counts.

    "asteroids": "its /info says that max_rate is 600, but it lists fast at 3600"

## Known limits
The program has only met stand-in services. It speaks its own protocol, so Gaia, SkyBoT or the like would need an adapter in front.

### A discovery can be missed
- A poor orbit can hide a discovery. An alert that's 1,440 arcseconds from an asteroid with an `error` of 300 is known.
- Brightness is never compared, so a nova on a catalog star is known.
- With `--settle`, the nearest object isn't always the right one. An asteroid with a poor orbit can be far from where it's listed, so it may be the true source though another object is nearer. It can also happen to be listed right beside an alert that's something else, even something new. The smaller N is, the more of these are settled wrongly, so look at `passed_over` where it matters.

### A known object can be called new
- "New" is only as true as the limits in `/info`. An object that breaks them is only caught if some search happens to return it.
- Nothing can check that an answer which says that it's complete really is.
- A wrong service at `ASTEROIDS_URL` can't be caught if it gives no `epoch`.

### The follow-up list can mislead
- Without `--lights`, a vague alert can outrank a real repeat. It counts every new alert within its reach as a sighting, and they count it.
- With `--lights`, a mover that's followed for over two hours is several lights, and nothing shows that they're one.
- Chance can link unrelated alerts. Three that happen to line up are a moving light, with nothing to mark it as false, and it can take an alert from a real light that has fewer sightings or larger misses. So trust four sightings far more than three.
- A file that's cut short in its last cell, or between rows, is read as it stands. So a magnitude of 19.5 that's cut to 1 can rank first.

### Alerts can be left unchecked
- A high `--parallel` makes an outage worse. Five seconds of 503s left 8 of 500 alerts unchecked by default, and 480 with `--parallel 32`.
- A service that limits its rate can leave alerts unchecked, even if it says when to come back.
- A shared search that fails with anything but a 404 leaves all of its alerts unchecked, even those that would be covered alone. `--search-radius 0` shares as few searches as it can.
- An alert isn't searched for if a match could be over 10 degrees away. So at the default `--sigmas`, a service whose `max_error` is 7200 covers no alert, and the reason doesn't name `/info`.

### Some nights are slow
Most nights are quick. Against the stand-ins, 300,000 alerts took about 10 seconds and 230 MB, or 15 seconds when all were in one field of 80,000 stars. These are the exceptions:
- 150,000 new alerts in a thin strip around the sky took 35 seconds.
- A large night can take minutes if many asteroid searches fail among poor orbits.
- So can one in which the edge of a service's sky runs through searches that are degrees wide. With a `max_error` of a degree, 100,000 alerts took 140,000 searches.
- A service that hangs takes about six minutes to give up on, and nothing is printed meanwhile.
- `--lights` took 70 seconds over one bending track in 1,800 exposures, and 17 seconds over 300 copies of an alert in each of four exposures.
- With `--lights`, crowding costs both time and false links. A higher `--link-rate` costs as crowding does, and vaguer alerts or a higher `--sigmas` make more false links. The nights below each have 60,000 new alerts with errors of 0.2 arcseconds, in four visits over two hours. A third belong to real lights, and the rest are junk.

| Square degrees | Seconds that linking adds | False moving lights |
|-:|-:|-:|
| 150 | 1 | 15 |
| 15 | 6 | 1,300 |
| 3 | 46 | 7,800 |

## What's proved
The compiler proves these rules for every input, within the bounds that the [next part](#whats-only-tested) gives. An alert's *surroundings* are the circle in which an object that fits it could be listed, going by `/info`. A circle that's too wide or too crowded is searched in smaller pieces, called *tiles*.

These hold of the searches, however they're grouped or divided, and whatever a service answers:
- An `/info` that can be read is accepted exactly when it has an `epoch` for the stars, or none for the asteroids. One that's refused is sent no search.
- Grouping puts each alert that it's given in one group, whose circle holds the alert's surroundings.
- A service covers an alert only if it gave complete answers for all of the surroundings, in one circle or in tiles, at its epoch or the alert's mark.
- A covered alert's candidates include each object in those answers that fits it, unless it's listed beyond the surroundings, or beyond those for narrower limits that the object is within. None is there twice, and none is there that doesn't fit.
- A broken limit is noticed exactly when an answer that was read lists an object beyond one, whatever else is wrong with that answer. Once a search reports one, the service covers no alert, and nothing that it listed is kept.
- If the asteroid service covered one alert of an exposure and missed another at the same mark, the missed one gains each of the covered one's asteroids that fits it. It gains none that doesn't fit. If their marks differ, the first stays covered only if its asteroids were too far away to reach the missed one.

These hold of the report, given what was found:
- Each alert that was read is listed exactly once, by itself or in a light, and nothing else is listed.
- An alert is listed for follow-up, or is in a light, exactly when both services covered it and nothing fits. Without `--lights`, its entry has its own position and magnitude.
- No light has two alerts of one exposure.
- An alert is listed as known only when both services covered it. Unless it's settled, just one object fits, and the entry names that object.
- An alert is settled only with `--settle`, and when several objects fit. It's named for the one whose printed separation is less than any other's, and `passed_over` has just the others.
- The known list never names one asteroid for two alerts of the same exposure, with or without `--settle`.
- If a covered alert's only candidate is an asteroid, it's known exactly when that asteroid wasn't found to fit another alert of its exposure.
- A settled alert's asteroid wasn't found to fit another alert of its exposure at the same or a smaller printed separation.
- An ambiguous entry gives a true reason, and an unchecked one says which service left a gap. Both name just the objects that were found for their own alert.
- `--settle` can also list a covered alert as unchecked, but only if it has several candidates, and another alert of the night wasn't covered.

## What's only tested
The proofs stop in these places, and tests take over:
- **The geometry is taken on trust.** That means separations and motion, that whatever fits is listed within the surroundings for any limits that it's within, that a circle's tiles cover it, and which mark is nearest.
- **Reading and writing are only tested.** The proofs start once an answer's rows have been turned into objects, and end at the report's lists. They don't cover the file formats, the options, the HTTP calls, giving up on a service, or which answers count as complete and readable.
- **The steps are proved one by one, and some of the handing on is only tested.** For example, it's only tested that each answer is held to its own service's `/info`, that a broken limit which is noticed is then reported, and that the report is made from what the searches found.
- **The proofs would allow an alert to be left unchecked for no good reason.** So "grouping never changes a match" and "a failing service never changes a verdict" are each partly proved, and only tested as a whole. It's also only tested that an alert which is covered by itself, beside the edge of a sky or a dense clump, is covered among neighbors too.
- **They would hold if `--settle` settled nothing, or ignored N.** Which alerts it settles or leaves unchecked is only tested, and so is that it changes no other entry.
- **They would hold if every light were single.** Which alerts are linked is only tested, and so are a light's figures, and that the order of the rows doesn't matter.
- **The order of the follow-up list is only tested,** and so are the counts of sightings.
- **`--parallel` is only tested.** No service has more searches at once than it allows, and sending them at once changes no finding.

Two more rules are checked on every call. A complete answer has to be for the epoch that was asked for, with its objects within an arcsecond of the circle, or else that search has failed. And the run stops with a panic if an alert is left out of every search.

## Working on it
`stet test` runs the tests in seconds. Before a change lands, `stet prove --thorough` and `stet test --thorough --scripts` have to pass, which takes a few minutes. NOTES.md has the rules that must always hold, and the smaller ones that this page leaves out.

A night goes through the modules of src/ in this order, starting from main.stet:

| Step | Modules |
|-|-|
| Read the alerts | alerts |
| Ask both services | evidence runs a survey of each. services makes the HTTP calls, and protocol has the types of their answers |
| Choose the circles to search | survey, with groups for shared circles and tiling for crowded ones |
| Find the objects that fit | matching, among those that tiers and chart pick out. rivals then allows for alerts that weren't covered |
| Give each alert a verdict | verdicts and then settling, which both ask claimants which alerts share an asteroid |
| Rank the new alerts | ranking, or for `--lights`, linking and lights, with possibilities, tracks and atlas |
| Write the report | report and descriptions |

sky.stet has the geometry. searched.stet and the files that end in `_proofs.stet` hold only the terms and lemmas of claims.

A module's own tests are beside it. main.tests and src/end_to_end/ run the whole program against fake services, which can fail, break their limits or lack part of the sky. Many tests compare it with the slow models in model.tests and light_model.tests, on random nights that cross right ascension 0 and both poles. The scripts in test/ run the built program on large nights, and check the example above.
