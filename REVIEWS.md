# Reviews

## 2027-01-07, at f1b04b5
One bug, which stops some older callers from compiling. I found none in pausing, and no wrong answer beyond the limits that the documents give.

### Bug: a caller that starts from the defaults no longer compiles
Input:
```rust
use stet_rubble::{Settings, Simulation};
fn main() {
    let settings = Settings::with_defaults(39.5, 0.005);
    for angle in [0.3, 0.7] {
        let mut trial = settings;
        trial.opening_angle = angle;
        Simulation::new(&trial, &[]).unwrap();
    }
    println!("ran");
}
```
Right answer: it prints "ran", as it does with the crate built at 884983a, just before bouncing was added. Rule 15 in NOTES.md says that a caller that starts from the default settings works unchanged with a new version, and the bouncing ticket required that too.

What happens: it fails with error E0382, "use of moved value: `settings`", since `Settings` "does not implement the `Copy` trait". It already failed at 54725ad, before pausing was added.

### For the owner to decide
The documents name each of these gaps, and earlier tickets settled the last three. I tried them, and they could hurt a user.
1. **A pause often leaves mergers unheard.** In 7 of 20 disks of 3,000 rocks, a pause at the next collision left others waiting, so `bodies()` lacked rocks that the family tree still had. The result is the same `Paused` either way. Saving the bodies then, without first advancing by 0, loses those mergers.
2. **With gravity on, a bounce can add energy to a run.** Take G 1, step 1, restitution 1, sticking speed 0, grip 1 and swallowing mass 9, and two bodies of mass and radius 1, at rest 107 apart. They're bound, so they should merge. They bounce and escape, and their energy goes from -0.0093 to +0.0121. That happened at 27 of the 100 whole distances from 100 to 199, at 24 with a step of 0.1, and at none with a step of 0.01 or a restitution of 0.95. For rocks of true size, a bounce changed the energy by up to 2.5% of their binding energy, either way. It follows from judging by leapfrog's velocities, but rule 8 reads as if it couldn't happen.
3. **The advised step misses particular hits.** I aimed 40 pairs of true-size rocks dead center at 1 AU a year, by running them back a quarter of a lap from contact. None hit with a step of 0.005, and all did with 0.001. This matters more now that a student can pause when one chosen rock is hit.
4. **Crowds fail or fill memory.** 5,000 rocks dropped from rest fail with `StepTooLong` at 0.175 years. 5,000 with radii in km by mistake take 1 GB, and merge into one body.

### What I tried, from Rust
- About 19,000 generated runs of 2 to 200 bodies, with 260,000 collisions: clouds, lattices full of ties, collapsing rings and disks, in three sets of units, far from the origin and moving, with and without gravity and bouncing. Mass and momentum held, a restart from `bodies()` matched at every step, and random pauses matched an unbroken run to the bit. With G at 0 and under 100 bodies, paths rebuilt from the reports never passed through each other.
- Lone planets for 5,000 laps, at eccentricities up to 0.995 and 30 to 200 steps a lap. None left its orbit.
- No bodies, extreme ids and durations, a callback that panics or runs another simulation, a handle moved between threads, opening angles from 0 to 1e50, the demo's arguments and the README's examples. A `max_checks` of `usize::MAX` is refused, as "-1 isn't a Size", since its range ends at 2^56.
- Times for 3,000 and 20,000 bodies, with an outlier, a bullet, a flat or moving disk, a giant star and a touching chain. Only far-fetched cases were slow: two disks of 20,000 take 80 times as long 1e9 AU apart as 2e5 AU apart, and one body takes 13 s to sweep up 20,000 in a step.
