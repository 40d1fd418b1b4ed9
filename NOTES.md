# Notes

## Open questions about the spec
- **Is the star special?** The spec hands over only masses, radii, positions and velocities, so the star is a body like any other. It moves, and it swallows what touches it.
- **Who is a merged body?** It keeps the id of its heaviest parent, or the lowest id among equals, so a planet keeps its name as it grows.
- **How big is it?** It has its parents' total volume.
- **What if the time asked for isn't a whole number of steps?** The bodies stop at the nearest step, and the difference is carried into the next call. A short last step would be exact in time, but steps of changing length make orbits drift.
- **Must the bodies that touch be those that would in an exact orbit?** Touches are judged on leapfrog's paths. At the advised step, those are off by more than a rock of true size, so a particular pass can go the other way. README.md gives the figures, and the step is the caller's choice. The alternative is to follow each body's exact curve around the star between kicks, which isn't the leapfrog that the spec names.
- **Should a step that needs too much memory fail?** Nothing limits how many close pairs are found, so a step or radii in the wrong units can fill memory with tens of thousands of bodies, which is more than the spec's few thousand. A limit would make that an error, but would also refuse some dense clouds that run today.
- **Must thousands of rocks be able to fall on the star at once?** Each one's short steps make the star check all its neighbors again, so such a run is slow, and can need a shorter step or a higher `max_checks`. Avoiding that would mean treating the star specially.

## Rules that must always hold
1. Two bodies merge only if they touch.
2. Bodies that touch do merge, even if they'd have crossed through each other between steps.
3. A merger keeps all the mass and momentum, however many bodies meet at once.
4. I hear of every merger once, in order of time, so no body goes missing from my family tree.
5. A lone planet stays in its orbit for thousands of laps.
6. The tree's pull is close to what direct summation gives, and I can measure how close.
7. A bad number is refused, and never spoils a run.

## Other rules
- Masses and the step are from 1e-50 to 1e50, and so is G unless it's 0. Radii and the opening angle are from 0 to 1e50, and coordinates and velocities are within ±1e50. Beyond those, a step's products could overflow.
- A graze counts as touching, and a gap or an overlap that's lost in the rounding of the coordinates can count either way. Bodies that overlap at the start merge in the first step, at time 0.
- When two bodies touch, all that are touching them join the same merger. For those others, a gap of a billionth of the touching distance counts as none, to allow for rounding.
- A merged body that finds itself overlapping another merges again, at the same time but in a merger of its own.
- A step's mergers are reported when that step is over. Their velocities are those of leapfrog's drift, so they can differ from the true ones by half a step's kick.
- Gravity fades out when a pair is within 1/65,536 of the distance where its close pass began, so points with no radius pass through each other, though they may merge if they meet exactly head on. At rocky densities that only happens with steps of decades.
- With G at 0 there are no close passes, so no step is too long.
- A merger multiplies by mass, so coordinates and speeds under about 1e-258 can lose digits in one, or become 0.
- No body is removed for flying far away. One that has flown or grown beyond the ranges above stays in its run, but a new simulation refuses it. Beyond about 1e85, pulls can lose digits, and so can `force_error`.
- The results are the same on any number of cores, and with any width of vectors.
