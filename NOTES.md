# Notes

## Open questions about the spec
None.

## Rules that must always hold
1. Two bodies merge or bounce only if they touch.
2. No body passes through another, even if they'd have crossed between steps. Bodies that touch merge, unless bouncing is on and its rules in README.md have them bounce or go on. Those never let go of a pair whose rebound is too slow to escape from where they are.
3. A merger keeps all the mass and momentum, however many bodies meet at once.
4. A bounce changes only the two velocities and keeps their momentum. Beyond rounding, it adds no kinetic energy, by the velocities in its report, and rounding never turns it into several.
5. I hear of every merger once, in order of time, so the mergers alone account for every body in my family tree. If I ask for bounces, I hear of each once too, in order among the mergers.
6. Once my callback answers "pause", that call doesn't call it again, and takes no further step. The rest of that step's collisions wait, and the next call reports them first, even with a duration of 0. After any number of steps, the bodies are the same to the bit as if the run had never paused.
7. A lone planet's orbit keeps its size and shape for thousands of laps, though the step makes it turn.
8. The tree's pull is close to what direct summation gives, and I can measure how close, against the pull of all bodies but the heaviest.
9. A bad number is refused, and never spoils a run.
10. Endless rattling fails the step, in seconds and without filling memory. A failed step reports nothing.
11. A run repeats exactly within one version, on any number of cores and with any width of vectors. A later fix may change its last bits.
12. Counting from the version of 2027-01-07, a caller that starts from the default settings works unchanged with a new version, and a type that it can copy, clone, compare or print stays that way. One that spells out every setting, or matches every problem, may have to add the new ones.

## Other rules
- Among parents of equal mass, a merged body gets the lowest id.
- Masses and the step are from 1e-50 to 1e50, and so is G unless it's 0. Radii and the opening angle are from 0 to 1e50, and coordinates and velocities are within ±1e50. Beyond those, a step's products could overflow. `max_checks` is at most 2^56.
- A refusal names the first bad number. Settings come first, and then each body in the order given, with its numbers before its id.
- A time that's halfway between two steps goes to the later one.
- A graze counts as touching, and a gap or an overlap that's lost in the rounding of the coordinates can count either way. Bodies that overlap at the start are judged in the first step, at time 0.
- When two bodies touch, a third joins their merger across a gap of up to a billionth of the touching distance, to allow for rounding.
- If a merged body overlaps another, their merger or bounce has the same time, but is reported separately.
- A step's mergers and bounces are reported when that step is over. A merger's velocities are leapfrog's, as a bounce's are, so they can differ from the true ones by half a step's kick.
- `advance` passes over the bounces that a pause left waiting, and no later call reports them.
- Gravity fades out when a pair is within 1/65,536 of the distance where its close pass began, so points with no radius pass through each other, though they may merge if they meet exactly head on. At rocky densities that only happens with steps of decades.
- With G at 0 there are no close passes, so only bounces can make a step too long.
- A bounce counts as 64 checks, and one more for each neighbor of either body, since it's held in memory until its step is over.
- A pair isn't closing if the rounding of their velocities and coordinates could account for it. A rebound that's within rounding of the limit can count either way, and one that's lost in the rounding of their velocities counts as none, so they merge.
- If a pair is so small and fast that the rounding of a touch's time takes them as far as each other's centers, they have no line to bounce along, and merge. That takes coordinates, or a step's travel, of about 1e14 times their size.
- A kick can turn a pair that has just bounced toward each other, most easily with a restitution near 0. They're then judged again, and may bounce again.
- An overlapping pair is judged again just after each kick, when leapfrog's velocities are half a kick ahead. So one that's parting up to about 2% faster than it needs to escape can still merge.
- A merger multiplies by mass, so coordinates and speeds under about 1e-258 can lose digits in one, or become 0. In a bounce between the most unequal masses, so can speeds under about 1e-208.
- No body is removed for flying far away. One that has flown or grown beyond the ranges above stays in its run, but a new simulation refuses it. Beyond about 1e85, pulls can lose digits, and so can `force_error`.
