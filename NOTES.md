# Notes

## Open questions
- **Which services?** SPEC.md names none, and no real one could be reached to check against. So the program speaks a small JSON protocol of its own, which README.md gives. Gaia, SkyBoT or the like would need an adapter in front.
- **Who gets an asteroid that fits two alerts in one exposure?** Neither: both are ambiguous. Giving it to the nearer one would send a telescope to the other on a guess. The cost is that a new object right beside an asteroid is in the ambiguous list, and not in the follow-up list.
- **How should new alerts be ranked?** SPEC.md doesn't say. Those seen in more exposures come first, since one sighting may be a cosmic ray, and then the brightest.

## Rules that must always hold
1. An alert is called new only when both services fully covered its surroundings, and nothing that they know of fits it.
2. Grouping searches never changes a match, even where right ascension wraps around or at a pole.
3. One asteroid never explains two alerts in the same exposure.
4. A known object is judged where it was at the alert's instant, with its uncertainty and the alert's both counted.
5. No alert is lost: each is in the report exactly once.
6. A service that fails can leave an alert unchecked, but never gives it a different verdict.
