# Rubble

Rubble is a gravity library for Rust that lets students watch planets form. You give it a star and thousands of rocks. It moves them forward in time, merges those that collide, and tells you of each merger, so that you can draw a planet's family tree. Fast rocks can bounce instead, and a run can pause at a collision. Starting conditions, display and saved runs are left to your program.

The library is written in Stet. It groups distant masses in a tree, and takes leapfrog steps, in which bodies move on straight paths between *kicks* from gravity. A close pair takes shorter steps of its own, with no softening. Read its [limits](#limits) before you rely on a result.

## Run a simulation
These commands build the crate, and run the demo in hosts/rust.
```sh
stet build --lib rust rubble.stet -o dist/rust
cargo run --release --manifest-path hosts/rust/Cargo.toml
```
The demo scatters 3,000 rocks, with inflated radii so that they meet sooner. It runs them for 1,000 years in about three seconds, and prints the planets and the largest one's family tree. Add `-- 500 200` for 500 rocks and 200 years. `--bounce` turns bouncing on, and `--stir` makes the random speeds ten times as high, which gives far more bounces.

To write your own program, add `stet_rubble = { path = "dist/rust" }` to its dependencies, with the path from your crate. This one sends two planets round a star in opposite directions.
```rust
use std::f64::consts::TAU;
use stet_rubble::{Body, Settings, Simulation, Vector};

fn main() -> Result<(), Box<dyn std::error::Error>> {
    // These are in AU, years and solar masses. Any units will do if G matches them.
    let xy = |x, y| Vector { x, y, z: 0.0 };
    let body = |id, mass, radius, position, velocity| Body { id, mass, radius, position, velocity };
    let bodies = [
        body(0, 1.0, 0.005, xy(0.0, 0.0), xy(0.0, 0.0)),
        body(1, 3e-6, 0.001, xy(1.0, 0.0), xy(0.0, TAU)),
        body(2, 1e-6, 0.001, xy(-1.0, 0.0), xy(0.0, TAU)),
    ];

    let (gravity, step) = (TAU * TAU, 1.0 / 200.0);
    let mut simulation = Simulation::new(&Settings::with_defaults(gravity, step), &bodies)?;
    simulation.advance(1.0, |merger| {
        let parents: Vec<_> = merger.parents.iter().map(|parent| parent.id).collect();
        println!("{parents:?} became {} in year {:.2}", merger.child.id, merger.time);
        Ok(())
    })?;
    println!("{} bodies are left in year {}", simulation.bodies()?.len(), simulation.time()?);
    Ok(())
}
```
It prints:
```text
[1, 2] became 1 in year 0.25
2 bodies are left in year 1
```

| Call | What it does |
|-|-|
| `Simulation::new(settings, bodies)` | It begins a run at time 0. The star is a body like any other, and moves. |
| `advance(duration, on_merger)` | It moves to the nearest whole step, and carries the difference into the next call. If your callback returns an error, you get it back and the simulation is closed. |
| `advance_with_bounces(duration, on_collision)` | It does the same, but calls back with each `Collision::Bounce` and `Collision::Merger`. |
| `advance_with_pauses(duration, on_collision)` | It does that too, but the callback can [pause](#pausing) the run. All three calls take the same steps, and a run can mix them. |
| `bodies()`, `time()` | They say where things stand. A new simulation of these bodies, with the same settings, takes exactly the steps that this one would. It starts at time 0 with no difference carried, so the same durations can end a step apart. |
| `force_error()` | It compares the tree with direct summation, as a fraction of the typical pull of all bodies but the heaviest. |

| Setting | How to choose it |
|-|-|
| `gravity` | Give G in your units, or 0 to turn gravity off. |
| `step` | Use about a 200th of the innermost orbit, which is 0.005 years at 1 AU. |
| `opening_angle` | The default of 0.7 gives a disk errors of about 0.2%. A smaller angle is slower and more exact, and 0 sums every pair. |
| `max_checks` | This limits one step's work on following close passes and bounces. A step that needs more fails with `StepTooLong`, and the run stays at its last whole step. |
| `bouncing` | The default of `None` makes every touch a merger. |

Start from `Settings::with_defaults`, and your program will work unchanged with any version after this one, of 2027-01-07. `Settings` isn't `Copy`, so call `.clone()` to reuse one by value.

### Pausing
Your callback answers `GoOn` or `Pause`. On `Pause`, the call stops at the end of that collision's step. It returns `Paused`, even in its last step, and otherwise `Finished`. The rest of the duration is dropped, with any difference that was carried, and the next call goes on from there.

Later collisions in that step have already happened, and the next call to advance, of any kind, reports them before it takes a step. So after a pause, advance by 0 before you read the bodies, draw a family tree or end the run.
```rust
use stet_rubble::{Body, Reply, Settings, Simulation, Vector};

fn main() -> Result<(), Box<dyn std::error::Error>> {
    // With no gravity, these two pairs meet at times 2.25 and 2.5, which are in the same step.
    let along = |x| Vector { x, y: 0.0, z: 0.0 };
    let rock = |id, x, v| Body { id, mass: 1.0, radius: 1.0, position: along(x), velocity: along(v) };
    let bodies = [rock(1, 0.0, 4.0), rock(2, 11.0, 0.0), rock(3, 100.0, 4.0), rock(4, 112.0, 0.0)];
    let mut simulation = Simulation::new(&Settings::with_defaults(0.0, 1.0), &bodies)?;

    let ending = simulation.advance_with_pauses(10.0, |_| Ok(Reply::Pause))?;
    println!("{ending:?} at {}", simulation.time()?);
    simulation.advance(0.0, |merger| Ok(println!("a merger at {} was waiting", merger.time)))?;
    println!("{} bodies are left", simulation.bodies()?.len());
    Ok(())
}
```
It prints:
```text
Paused at 3
a merger at 2.5 was waiting
2 bodies are left
```

### Bouncing
To let fast rocks bounce, set `bouncing` to `Some(Bouncing { … })`, with these four numbers.

| Number | Range | How to choose it |
|-|-|-|
| `restitution` | 0 to 1 | Start with 0.5. At 1 a bounce loses no kinetic energy, and at 0 the rocks slide past each other. Lower values calm a disk sooner. |
| `sticking_speed` | 0 to 1e50 | Use 0 if only gravity holds rocks together. Raise it for dust or ice that clings, or if G is 0. An AU a year is 4.74 km/s. |
| `grip` | 1 to 1e50 | Use 1 for rocks of true size. For radii that are inflated f times, √f restores the true escape speed. |
| `swallowing_mass` | 1e-50 to 1e50 | Put it between the heaviest planet that could form and the star, so that nothing bounces off the star. |

Bodies that touch are then judged by these rules.
1. Three or more that are touching at once merge, at any speed. So do two if either has at least the swallowing mass, or their centers coincide, or neither has a radius.
2. Any other two have a *rebound*, which is their relative velocity. If they're closing, its part along the line of centers is first reversed and multiplied by the restitution.
3. Their *limit* is the largest of three speeds:
   - the sticking speed
   - grip times their escape speed, which is √(2G × total mass / sum of radii)
   - the speed that they need to escape from where they are, √(2G × total mass / distance between their centers). Grip doesn't multiply it, so it only matters if they overlap.
4. They merge if the rebound's whole speed is at most the limit. Otherwise they bounce if they're closing, and leave with the rebound. If they aren't, they go on, and nothing is reported.

The same rules judge bodies that overlap at the start, and a new child that overlaps a neighbor. A pair that stays overlapped is judged again whenever either velocity changes. A `Bounce` has its `time`, and both bodies just `before` and just `after`, in order of id.

## What's proved
These rules are proved for every call that returns. The proofs stop at the few lines that call your callback, pass on its answer and pick out the mergers for `advance`, which are tested.

- **A run starts as you gave it.** A simulation is made if and only if every number is in range and no id is repeated. It's at time 0 with just your settings and bodies, and `bodies()` returns just those that it holds.
- **A bad duration changes nothing.** A negative or NaN duration is refused. No other is, unless the run would reach 2^63 steps.
- **A call that finishes stops at the step nearest to the time asked for.**
- **A step that fails moves no body,** and the next duration counts from the last whole step.
- **A pause stops the call.** Once the callback has answered `Pause`, that call reports nothing more and takes no further step. It returns `Paused` then and only then, and the next duration counts from `time()`. Reporting a collision changes no body.
- **No body goes missing.** Start from the bodies that you gave, and replace each merger's parents with its child. You get just the ids, masses and radii that `bodies()` gives, so no merger is left out, repeated or made up, even in a call that fails. After a pause, that counts the mergers that are still waiting. None is left waiting by a call that finishes, or whose step fails.
- **Mergers and bounces come in order of time,** and none is later than `time()`. This rests on a check at run time that no kick is planned for the past.

The next rules are proved of single parts of a step. That the step joins those parts correctly, so that the positions and velocities in `bodies()` follow from them, is only tested.
- **A merger keeps mass and momentum.** It has two or more different parents, as they are at that moment. The child has the id of one, goes on from where it's reported, and no other body is disturbed. Its mass is the floating-point sum of theirs. Its momentum on each axis matches the floating-point sum of theirs to 15 digits, or to within a speed of 1e-30. That's proved for a total mass from 1e-20 to 1e36 and a momentum up to 1e39, and tested for other sizes.
- **A bounce changes only two velocities.** Its report has two different bodies, in order of id, as they are at that moment. They go on as reported, and no other body is disturbed.
- **A bounce is over at once.** The rule for bouncing, given a pair just as it left them, lets them go on.
- **No bound pair is let go.** With gravity on, if the rule for bouncing has two bodies bounce or go on, they leave at over the speed that they need to escape from where they are. That's by leapfrog's velocities, and measuring their speed and distance is only tested.
- **The test for a touch is right.** Two bodies on straight paths are touching at the time that it finds, and if they ever overlap, it finds a touch by then. That's proved for a distance and a relative speed of about 1, radii that add up to at most 4 and times up to 8, allowing 1e-10 of rounding in the square of the distance. Other sizes, and pairs at rest or deep inside each other, are only tested.
- **After a collision, the bodies are checked again.** A merger's child and both bodies of a bounce are checked against each neighbor that the search finds. Any touch later in that step is scheduled, unless a kick comes first.

That **only bodies that touch merge or bounce** is checked on every call, by separate code, and it's proved that no collision escapes the check. It allows a gap of two billionths of the touching distance, plus 1e-13 of their coordinates and of their travel in a step, plus 1e-300. Indexes and counts are checked at run time too. If any such check failed, the call would panic and the simulation would be closed.

## What's only tested
Gravity and orbits are only tested, and so is the rule that **no collision is missed.** It isn't proved that the search finds every close pair, that the touches found at the start of a step or after a kick are scheduled, or that a scheduled touch is carried out.

These rules are only tested too.
- **Bodies that touch merge, at any size and speed.** The child has their volume and center of mass, and the heaviest one's id. The tests use exact cases, a slow model with no tree or steps, and arithmetic with no rounding for sizes from 1e-290 to 1e48. With gravity on, that arithmetic only judges the mergers and the end of each step.
- **Bouncing follows its rules,** you hear of each bounce once, no body passes through another, and rounding never repeats a bounce. A bounce keeps momentum and adds no kinetic energy, to 14 digits, by the velocities in its report. Most of those tests have G at 0. With gravity on, a pair that overlaps merges or gets away, and doesn't rattle.
- **A pause comes in its collision's own step, and changes no bit of the run.**
- **A step fails only when it runs out of checks,** and numbers that are accepted never overflow.
- **The tree is close to direct summation,** a whole run keeps its momentum, and gravity turns the right passes into hits, to 0.2% of the aim for a lone pair.
- **A lone planet stays in its orbit** for 5,000 laps, at eccentricities up to 0.99.
- **A type that you can copy, clone, compare or print stays that way.**
- **The tuned step matches a plain one to the bit,** for up to 3,000 bodies, with and without AVX-512. The two share their code for lines, shells, boxes, merging and rebounds, so this says nothing about that code.

`stet prove` checks the proofs, and `stet test --scripts` runs the tests, including the programs above. The slowest comparison is run separately, by slow/comparing.sh.

## Limits
### The usual step can miss a particular collision
A rock of true size is smaller than the error that a step of 0.005 years makes in its orbit, so that step can turn a hit into a miss, or a miss into a hit. These are 150 passes at 1 AU between two rocks of 0.003 Earths, which meet at up to 0.3 AU a year. They're aimed at 0.5 to 1.5 of the touching distance, and start a quarter of a lap before they meet.

| Step, in years | Passes that end otherwise than in a fine integration |
|-|-|
| 0.005 | About a third |
| 0.001 | 5, all aimed within 6% of a graze |
| 0.0002 | None |

Faster passes need shorter steps. These are 100 such passes at each speed, from random directions, measured once. About half are hits with a step of 0.00001.

| Relative speed, in AU a year | End otherwise at 0.005 | At 0.001 | At 0.0002 |
|-|-|-|-|
| 0.3 | 47 | 5 | 0 |
| 1 | 51 | 25 | 2 |
| 3 | 52 | 38 | 17 |

The errors grow with the time before the pass, but they go both ways. Of a broad stream of passes, the right number hit to within 5%, even at 0.005, so that step will do for counting collisions. To know whether two particular rocks collide, shorten the step until the answer stops changing.

### A shorter step seldom helps a close pass
A shorter step improves the orbits that lead up to a close pass. But the pass already takes short steps, so it doesn't get more exact until the step is hundreds of times shorter. Measured once, the speed of two Earths after a slow pass was off by up to 0.2% to 0.4%, at each of four steps from 0.005 to 0.00001 years.

The short steps go by distance and not speed, so a very fast pass is turned by the right angle only on average. A turn of under a thousandth of a radian can be missed, or be several times too large. Distant bodies pull only once a step, so to follow the star's tide on a moon, keep the step under a tenth of the moon's lap.

### An orbit wobbles and turns
A lone planet's orbit is only known to hold its size to 0.05% when it starts at its far end, as the tested ones do. It also has a passing wobble of under 0.5% near the star. From another start, at an eccentricity of 0.99, its size was measured to change by 0.18%. The worst of 24 more starts changed it by 0.4% in 1,000 laps.

The orbit also turns, which comes from the step and isn't physics. This is a planet at 1 AU with an eccentricity of 0.05, after 1,000 laps. Its semi-major axis and eccentricity hold to 0.0001.

| Step, in years | Its perihelion goes back |
|-|-|
| 0.005 | 89.5° |
| 0.0025 | 22.4° |
| 0.00125 | 5.6° |

So for a nearly circular orbit, half the step gives a quarter of the turning. That doesn't hold for one that dips near enough to the star to take shorter steps there. At an eccentricity of 0.3, the perihelion goes forward 22° with a step of 0.005, and back 30° with half of it.

### A bounce can change a run's energy
A bounce goes by leapfrog's velocities, which are up to half a kick from the true ones. So with gravity on, it can raise or lower a run's total energy. These are the largest changes in 200 head-on bounces of two bodies, with masses, radii, G, grip and restitution all 1, so their escape speed is 1.4. Each is a share of the energy that binds them as they touch, which is G × the product of their masses / the sum of their radii.

| Step | Closing at 1, from about 20 apart | Closing at 4 |
|-|-|-|
| 1 | 5% | 20% |
| 0.1 | 8% | 21% |
| 0.01 | 0.8% | 2.1% |

With a restitution near 1, that can free a pair that's barely bound. Dropped from rest 107 apart with a step of 1, those two bounce and escape, and the run's energy goes from -0.0093 to +0.0121. With a restitution of 0.95, or a step of 0.01, they merge as they should.

### The tree's error reads low beside a giant
A second giant's pull counts in `force_error`'s yardstick, so it lowers the reading without making the rocks' pulls on each other any more exact. Choose the opening angle on the disk without the giant, and then add it. This is the demo's disk after a year, with an opening angle of 2, which is far too wide.

| Bodies | Typical error |
|-|-|
| The star and the disk | 4.3% |
| With a Jupiter at 2.5 AU | 0.29% |
| With a second Sun at 20 AU instead | 0.08% |

### Crowds take time and memory
On four cores with AVX-512, a step takes about 0.6 ms for 3,000 rocks, 3 ms for 10,000 and 55 ms for 100,000. A whole run, from 5,000 rocks to a dozen planets in 2,000 years, takes about 5 s and 8 MB. To time it, add `--example whole_run` to the demo's command. These cases cost far more:
- **Bodies that are all close together** take time and memory that grow with the square of their count, since `max_checks` doesn't limit the search for close pairs. 5,000 that all overlap take 1 GB, and 10,000 take 4 GB.
- **A step that's much too long** makes every orbit a close pass. One in the wrong units fails with `StepTooLong`, which takes seconds with a few thousand rocks, and 1.4 GB with 10,000. With tens of thousands it can fill memory.
- **Rocks that dive at the star** are slow. With thousands of them, a step of 0.005 years can take 2 s, and 5,000 that are dropped from rest fail with `StepTooLong`. A step a tenth as long gets through a disk of very eccentric orbits about five times sooner.
- **A rock that rattles endlessly** between two others fails with `StepTooLong` in under a second, and takes 140 MB. The default `max_checks` allows about 450,000 bounces in a step.
