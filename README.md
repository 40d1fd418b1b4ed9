# Rubble

A gravity library for Rust that advances thousands of bodies around a star, merges those that collide, and calls back with each merger. Fast rocks can [bounce](#bouncing) instead, and a run can [pause](#pausing) at a collision. It's written in Stet.

## Watch planets form
```sh
stet build --lib rust rubble.stet -o dist/rust
cargo run --release --manifest-path hosts/rust/Cargo.toml
```
The demo in hosts/rust scatters 3,000 rocks, with inflated radii so that they meet sooner. It runs them for 1,000 years in about three seconds, and prints the planets and the largest one's family tree. Add `-- 500 200` for 500 rocks and 200 years. `--bounce` turns bouncing on and counts the bounces, and `--stir` makes the random speeds ten times as high. The calm disk hardly bounces, so compare `-- --stir 1000 100` with `-- --stir --bounce 1000 100`.

## Call it
Add `stet_rubble = { path = "dist/rust" }` to your dependencies, with the path from your crate.
```rust
use std::f64::consts::TAU;
use stet_rubble::{Body, Settings, Simulation, Vector};

fn main() -> Result<(), Box<dyn std::error::Error>> {
    // These are in AU, years and solar masses. Any units will do if G matches them.
    let xy = |x, y| Vector { x, y, z: 0.0 };
    let body = |id, mass, radius, position, velocity| Body { id, mass, radius, position, velocity };
    let bodies = [
        body(0, 1.0, 0.005, xy(0.0, 0.0), xy(0.0, 0.0)),
        body(1, 3e-6, 0.001, xy(1.0, 0.0), xy(0.0, TAU)),
        body(2, 1e-6, 0.001, xy(-1.0, 0.0), xy(0.0, TAU)), // The same orbit, the other way round.
    ];

    let (gravity, step) = (TAU * TAU, 1.0 / 200.0);
    let mut simulation = Simulation::new(&Settings::with_defaults(gravity, step), &bodies)?;
    simulation.advance(1.0, |merger| {
        let parents: Vec<_> = merger.parents.iter().map(|parent| parent.id).collect();
        println!("{parents:?} became {} in year {:.2}", merger.child.id, merger.time);
        Ok(())
    })?;
    assert_eq!(simulation.bodies()?.len(), 2);
    Ok(())
}
```
| Call | What it does |
|-|-|
| `Simulation::new(settings, bodies)` | Begins a run at time 0. The star is one of the bodies. |
| `advance(duration, on_merger)` | Moves to the nearest whole step, and carries the difference into the next call. If `on_merger` returns an error, you get it back and the simulation is closed. |
| `advance_with_bounces(duration, on_collision)` | The same, but calls back with each `Collision::Bounce` and `Collision::Merger`, in the order that they happened. |
| `advance_with_pauses(duration, on_collision)` | The same again, but the callback can [pause](#pausing) the run. All three calls take the same steps, and a run can mix them. |
| `bodies()`, `time()` | Where things stand. A new simulation of these bodies, with the same settings, takes exactly the steps that this one would. It starts at time 0 with no difference carried, so the same durations can end a step apart. |
| `force_error()` | Compares the tree with direct summation, as a fraction of the typical pull of all bodies but the heaviest. It [reads low beside a giant](#the-trees-error-beside-a-giant). |

| Setting | How to choose it |
|-|-|
| `gravity` | G in your units, or 0 to turn it off. |
| `step` | About a 200th of the innermost orbit. Much longer is slower, since every orbit then counts as a close pass. See also [Which rocks collide](#which-rocks-collide) and [Why orbits turn](#why-orbits-turn). |
| `opening_angle` | The default of 0.7 gives a disk errors of about 0.2%. Smaller is slower and more exact, and 0 sums every pair. Choose it on the disk [without any giant](#the-trees-error-beside-a-giant). |
| `max_checks` | Limits one step's work on following close passes and bounces, but not on finding them. With a few thousand rocks, a step in the wrong units fails with `StepTooLong` in seconds, and the run stays at its last whole step. |
| `bouncing` | The default of `None` makes every touch a merger. See [Bouncing](#bouncing). |

**Settings must be cloned to be reused by value,** since `Settings` isn't `Copy`. If a caller reused the defaults that way before bouncing was added, `.clone()` is the one change that it needs:
```rust
use stet_rubble::{Settings, Simulation};

let settings = Settings::with_defaults(39.5, 0.005);
for angle in [0.3, 0.7] {
    let mut trial = settings.clone();
    trial.opening_angle = angle;
    Simulation::new(&trial, &[]).unwrap();
}
```
Counting from this version, of 2027-01-07, a caller that starts from the default settings works unchanged with a later one.

On four cores with AVX-512, a step takes about 0.6 ms for 3,000 rocks, 3 ms for 10,000 and 55 ms for 100,000. Time and memory grow with the square of the count if the bodies are all close together: 5,000 that all overlap take 1 GB, and 10,000 take 4 GB. A step in the wrong units has the same effect, and takes 1.4 GB to fail with 10,000 rocks.

Rocks that dive at the star are slow too. With thousands of them, a step of 0.005 years can take 2 s, and 5,000 that are dropped from rest fail with `StepTooLong`. A step a tenth as long gets through a disk of very eccentric orbits about five times sooner.

A whole run, from 5,000 rocks to a dozen planets in 2,000 years, takes about 5 s and 8 MB. To time it:
```sh
cargo run --release --manifest-path hosts/rust/Cargo.toml --example whole_run
```

## Pausing
This pauses when a planet first reaches an Earth's mass, in the demo's disk.
```rust
use nursery::{scatter, EARTH_MASS, GRAVITY};
use stet_rubble::{Body, Collision, Ending, Reply, Settings, Simulation};

fn main() -> Result<(), Box<dyn std::error::Error>> {
    let settings = Settings::with_defaults(GRAVITY, 1.0 / 200.0);
    let mut simulation = Simulation::new(&settings, &scatter(300, 500.0))?;

    // The star was always heavy enough, so a rock that falls on it doesn't count.
    let is_big = |body: &Body| body.mass >= EARTH_MASS;
    let ending = simulation.advance_with_pauses(1000.0, |collision| match collision {
        Collision::Merger(m) if is_big(&m.child) && !m.parents.iter().any(is_big) => Ok(Reply::Pause),
        _ => Ok(Reply::GoOn),
    })?;
    assert_eq!(ending, Ending::Paused);
    println!("{} bodies are left in year {}", simulation.bodies()?.len(), simulation.time()?);

    simulation.advance(10.0, |_| Ok(()))?; // Go on for ten years from the pause.
    Ok(())
}
```
Once the callback answers `Pause`, that call doesn't call it again, and takes no further step. It returns `Paused`, even in its last step, and otherwise `Finished`. The time and the bodies are those at the end of that collision's step. The rest of the duration is dropped, with any difference that was carried, so the next duration counts from `time()`. Pausing never changes a bit of the run.

**Later collisions in the same step have already happened, and wait to be reported.** The next call to advance, of any kind, reports them first, and a pause at one of those takes no step at all. Until then `bodies()` can be ahead of what you've heard. So before you draw a family tree, save the bodies or end a paused run, advance by 0 without pausing, which reports them and moves nothing.

## Bouncing
```rust
use std::f64::consts::TAU;
use stet_rubble::{Bouncing, Settings};

let inflation = 500.0_f64;
let bouncing =
    Bouncing { restitution: 0.5, sticking_speed: 0.0, grip: inflation.sqrt(), swallowing_mass: 0.1 };
let settings = Settings { bouncing: Some(bouncing), ..Settings::with_defaults(TAU * TAU, 0.005) };
```
With those settings, bodies that touch are judged by these rules.
1. Three or more that are touching at once merge, at any speed. So do two if either has at least the swallowing mass, or their centers coincide, or neither has a radius.
2. Any other two have a *rebound*, which is their relative velocity. If they're closing, its part along the line of centers is first reversed and multiplied by the restitution.
3. Their *limit* is the largest of three speeds:
   - the sticking speed
   - grip times their escape speed, which is √(2G × total mass / sum of radii)
   - the speed that they need to escape from where they are, √(2G × total mass / distance between their centers). Grip doesn't multiply it, so it only matters if they overlap.
4. They merge if the rebound's whole speed is at most the limit. Otherwise they bounce if they're closing, and leave with the rebound. If they aren't, they go on, and nothing is reported.

That goes for bodies that overlap at the start too, and for a new child that overlaps a neighbor. A pair that stays overlapped is judged again whenever either velocity changes. A `Bounce` has its `time`, and both bodies just `before` and just `after`, in order of id.

| Number | Range | How to choose it |
|-|-|-|
| `restitution` | 0 to 1 | Start with 0.5. At 1 a bounce loses no kinetic energy, but [can free a bound pair](#bounces-and-energy), and at 0 the rocks slide past each other. Lower values calm a disk sooner. |
| `sticking_speed` | 0 to 1e50 | Use 0 if only gravity holds rocks together. Raise it for dust or ice that clings, or if G is 0. An AU a year is 4.74 km/s. |
| `grip` | 1 to 1e50 | Use 1 for rocks of true size. For radii that are inflated f times, √f restores the true escape speed. |
| `swallowing_mass` | 1e-50 to 1e50 | Put it between the heaviest planet that could form and the star, so that nothing bounces off the star. |

The default `max_checks` allows about 450,000 bounces in a step. A rock that rattles endlessly between two others fails with `StepTooLong` in under a second, and takes 140 MB.

### Bounces and energy
A bounce adds no kinetic energy, by the velocities in its report. But those are leapfrog's, which are up to half a kick from the true ones. So **with gravity on, a bounce can change a run's total energy either way.** These are the largest gains or losses in 200 head-on bounces of two bodies, with masses, radii, G, grip and restitution all 1. Each is a share of the energy that binds them as they touch, G × the product of their masses / the sum of their radii. Their escape speed is 1.4.

| Step | Closing at 1, from about 20 apart | Closing at 4 |
|-|-|-|
| 1 | 5% | 20% |
| 0.1 | 8% | 21% |
| 0.01 | 0.8% | 2.1% |

A shorter step only helps once it's shorter than those that the close pass already takes.

**With a restitution near 1, that can free a pair that's barely bound.** Dropped from rest 107 apart with a step of 1, those two bounce and escape, and the run's energy goes from -0.0093 to +0.0121. With a restitution of 0.95, or a step of 0.01, they merge as they should.

## Which rocks collide
A rock of true size is smaller than the error that the advised step makes in its orbit, so that step can turn a hit into a miss, or a miss into a hit. These are 150 passes at 1 AU between two rocks of 0.003 Earths, aimed at 0.5 to 1.5 of the touching distance, and started a quarter of a lap before they meet.

| Step, in years | Passes that end otherwise than in a fine integration |
|-|-|
| 0.005, as advised | About a third |
| 0.001 | 5, all aimed within 6% of a graze |
| 0.0002 | None |

Those rocks meet at up to 0.3 AU a year, and faster passes need shorter steps. These are 100 such passes at each speed, from random directions, of which about half are hits with a step of 0.00001. They were measured once, and aren't among the tests.

| Relative speed, in AU a year | End otherwise at 0.005 | At 0.001 | At 0.0002 |
|-|-|-|-|
| 0.3 | 47 | 5 | 0 |
| 1 | 51 | 25 | 2 |
| 3 | 52 | 38 | 17 |

The errors grow with the time before the pass, but they go both ways: of a broad stream of passes, the right number hit to within 5%, even at 0.005. So the advised step will do for counting collisions. To know whether two particular rocks collide, shorten the step until the answer stops changing. tests/near_a_star.tests has the first table's runs, and the stream.

## Why orbits turn
A lone planet's perihelion should stay put, but here it turns. **That comes from the step, and isn't physics.** This is a planet at 1 AU with an eccentricity of 0.05, after 1,000 laps. Its semi-major axis and eccentricity hold to 0.0001.

| Step, in years | Its perihelion goes back |
|-|-|
| 0.005, as advised | 89.5° |
| 0.0025 | 22.4° |
| 0.00125 | 5.6° |

So for a nearly circular orbit, half the step gives a quarter of the turning. That doesn't hold for one that dips near enough to the star to take shorter steps there. At an eccentricity of 0.3, the perihelion goes forward 22° with the advised step, and back 30° with half of it.

## The tree's error beside a giant
`force_error` leaves only the heaviest body's pull out of its yardstick, since nothing in the input says which bodies are the disk. Another giant's pull counts, and lowers the reading without making the rocks' pulls on each other any more exact. This is the demo's disk after a year, with an opening angle of 2, which is far too wide.

| Bodies | Typical error |
|-|-|
| The star and the disk | 4.3% |
| With a Jupiter at 2.5 AU | 0.29% |
| With a second Sun at 20 AU instead | 0.08% |

So **choose the opening angle on the disk without the giant,** and then add it.

## How it works
- **Steps** are leapfrog: kick, drift, kick (rubble.stet). The kicks come from an octree (physics/gravity.stet).
- **Close passes** aren't softened. As a pair closes in, its pull is handed smoothly to shorter and shorter steps, while the rest of the disk takes whole ones (physics/shells.stet). Distant bodies still pull only once a step, so to follow the star's tide on a moon, keep the step under a tenth of the moon's lap. The short steps go by distance and not speed, so a very fast pass is turned by the right angle only on average: a turn of under a thousandth of a radian can be missed, or be several times too large.
- **Collisions** are found on the straight lines that bodies follow between kicks, at the moment that their surfaces meet, and are handled in order of time (physics/drifting.stet). physics/rebounds.stet decides whether a pair bounces. Only physics/tracks.stet changes or merges the bodies on them. Those lines are as true as the step is short.
- **Speed** comes from summing eight bodies' pulls side by side (physics/summing.stet), and from looking for the next step's collisions while gravity is still being summed (physics/forecast.stet). Neither changes an answer. tests/plain has the same step written plainly, so read that first, and change it first.

## What's proved
These hold for every call that returns. They stop at the few lines that call your callback, pass on its answer and pick out the mergers for `advance`, which are tested. Gravity and orbits are [only tested](#whats-only-tested).

**Starting, advancing and pausing**
- **A run starts as you gave it.** A simulation is made if and only if every number is in range and no id is repeated. It's at time 0, with just your settings and bodies, and `bodies()` always returns just those that it holds.
- **A bad duration changes nothing.** A negative or NaN duration is refused. No other is, unless the run would reach 2^63 steps.
- **A call that finishes stops at the step nearest to the time asked for.**
- **A step that fails moves no body,** and the next duration counts from the last whole step. That a step fails only when it runs out of checks is only tested.
- **A pause stops the call.** Once the callback has answered `Pause`, that call reports nothing more and takes no further step. It returns `Paused` then and only then, and the next duration counts from the time that was reached. Reporting a collision changes no body. That the pause is in the collision's own step, and that pausing changes no bit of the whole run, are only tested.

**What you hear**
- **No body goes missing.** Start from the bodies that you gave, and replace each merger's parents with its child. You get just the ids, masses and radii that `bodies()` gives, so no merger is left out, repeated or made up, even in a call that fails. After a pause, that counts the mergers that are still waiting. None is left waiting by a call that finishes, or whose step fails. That you hear of every *bounce*, and just once, is only tested.
- **Mergers and bounces come in order of time,** and none is later than `time()`. This rests on one check at run time, below.

**Inside a step**

Between kicks, bodies move on straight paths. The rules below are proved of single parts of a step. That the step joins those parts correctly, so that the positions and velocities in `bodies()` follow from them, is only tested.
- **A merger keeps mass and momentum.** It has two or more different parents, as they are at that moment. The child has the id of one, goes on from where it's reported, and no other body is disturbed. Its mass is the floating-point sum of theirs. Its momentum on each axis matches the floating-point sum of theirs to 15 digits, or to within a speed of 1e-30. That's proved for a total mass from 1e-20 to 1e36 and a momentum up to 1e39, and tested for other sizes.
- **A bounce changes only two velocities.** Its report has two different bodies, in order of id, as they are at that moment. They go on as reported, and no other body is disturbed. That their new velocities are right is only tested.
- **A bounce is over at once.** The rule for bouncing, given a pair just as it left them, lets them go on. That a run never repeats a bounce is only tested.
- **No bound pair is let go.** With gravity on, if the rule for bouncing has two bodies bounce or go on, they leave at over the speed that they need to escape from where they are. That's by leapfrog's velocities. Measuring their speed and distance is only tested, and so is that a pair that's fast enough doesn't merge.
- **The test for a touch is right.** Two bodies on straight paths are touching at the time that it finds, and if they ever overlap, it finds a touch by then. That's proved for a distance and a relative speed of about 1, radii that add up to at most 4 and times up to 8, allowing 1e-10 of rounding in the square of the distance. Other sizes, and pairs at rest or deep inside each other, are only tested.
- **After a collision, the bodies are checked again.** A merger's child and both bodies of a bounce are checked against each neighbor that the search finds. Any touch later in that step is scheduled, unless a kick comes first.

So **it's only tested that no collision is missed.** In particular, it isn't proved that the search finds every close pair, that the touches found at the start of a step or after a kick are scheduled, or that a scheduled touch is carried out.

## What's checked at run time
If one of these failed, the call would panic and the simulation would be closed.
- **Only bodies that touch merge or bounce.** Before either, separate code confirms that touches join all the bodies together (physics/contact.stet). It allows a gap of two billionths of the touching distance, plus 1e-13 of their coordinates and of their travel in a step, plus 1e-300. It's proved that no merger or bounce escapes this check.
- No kick is planned for the past.
- Indexes and counts are in range.

## What's only tested
| Rule | Test |
|-|-|
| Bodies that touch do merge | Exact cases, and a slow model with no tree or steps (tests/collisions.tests). A wrong guess at the next step (tests/forecasts.tests). A body that a close pass turns onto another (tests/close_passes.tests) |
| That holds at any size and speed, and no others merge | Generated pairs and runs from 1e-290 to 1e48 across, judged by arithmetic with no rounding (physics/lines.tests, tests/extremes.tests). With gravity on, only the mergers and the end of each step are judged |
| Bouncing follows its rules | Exact cases (tests/bounces.tests, physics/rebounds.tests), and the slow model with G at 0 |
| A bounce keeps momentum and adds no kinetic energy, by the velocities in its report | Generated pairs of extreme sizes, speeds and masses, to 14 digits (physics/rebounds.tests) |
| With bouncing on, no body passes through another, and rounding never repeats a bounce | Generated runs with G at 0, including touches at the end of a step and runs that are resumed (tests/extremes.tests) |
| With gravity on, a pair that overlaps merges or gets away, and doesn't rattle | Generated pairs at depths down to 1e-4 of their size, judged by their energy (tests/extremes.tests). From Rust, 120 calm disks of 3,000 rocks |
| Endless rattling fails without filling memory | From Rust, with a limit of 300 MB |
| Pausing never changes a run, and stops in the right step | Exact cases (tests/pauses.tests). Generated mixes of the three calls, against a plain run that never paused (tests/comparing.tests). From Rust, a pause at every collision of 5,000 rocks, and at each of 400,000 bounces in a step |
| A callback's error comes back, and closes the simulation | From Rust, in each of the three calls |
| A type that a caller can copy, clone, compare or print stays that way | Each type in the crate (hosts/rust/tests/compatibility.rs) |
| Gravity turns the right passes into hits | The limit of gravitational focusing to 0.2% (tests/close_passes.tests), and [passes near a star](#which-rocks-collide) |
| A whole run keeps its momentum | Generated disks (tests/disks.tests), and 5,000 rocks from Rust |
| A child has its parents' volume and center of mass, and the heaviest one's id | Exact cases and the slow model |
| A lone planet stays in its orbit | 5,000 laps at eccentricities up to 0.99. The orbit's size holds to 0.05%, apart from a passing wobble of under 0.5% near the star (hosts/rust/tests) |
| The tree is close to direct summation | Disks and clouds, against sums that share no code with the tree. A close pair's whole and short steps add up to Newton's pull (tests/tree.tests) |
| The figures for a bounce's energy, a turning orbit and the error beside a giant | From Rust (hosts/rust/tests/figures.rs) |
| The tuned step gives the plain one's bodies, mergers, bounces and failures, to the bit | Generated disks, clouds, lattices and extremes, of up to 3,000 bodies, with and without AVX-512 (tests/comparing.stet). The two share lines, shells, boxes, merging and rebounds in physics/, so this says nothing about those |
| Numbers that are accepted never overflow | Generated extremes (tests/disks.tests) |

test/hosts.sh builds the crate and runs the Rust tests, including the examples above, and slow/comparing.sh compares the two versions at full size. That takes over a minute, so `stet test --scripts` leaves it out. Run it after any change to the step.
