# Reviews

## 2027-01-07, at f1b04b5
One bug, which stops some older callers from compiling. I found none in pausing, and no wrong answer beyond the limits that the documents give.

### Bug: a caller that starts from the defaults no longer compiles
Input:
```rust
use stet_rubble::{Settings, Simulation};
fn main() {
    let settings = Settings::with_defaults(39.5, 0.005);
    for angle in [0.3, 0.7] {
        let mut trial = settings;
        trial.opening_angle = angle;
        Simulation::new(&trial, &[]).unwrap();
    }
    println!("ran");
}
```
Right answer: it prints "ran", as it does with the crate built at 884983a, just before bouncing was added. Rule 15 in NOTES.md says that a caller that starts from the default settings works unchanged with a new version, and the bouncing ticket required that too.

What happens: it fails with error E0382, "use of moved value: `settings`", since `Settings` "does not implement the `Copy` trait". It already failed at 54725ad, before pausing was added.

### For the owner to decide
The documents name each of these gaps, and earlier tickets settled the last three. I tried them, and they could hurt a user.
1. **A pause often leaves mergers unheard.** In 7 of 20 disks of 3,000 rocks, a pause at the next collision left others waiting, so `bodies()` lacked rocks that the family tree still had. The result is the same `Paused` either way. Saving the bodies then, without first advancing by 0, loses those mergers.
2. **With gravity on, a bounce can add energy to a run.** Take G 1, step 1, restitution 1, sticking speed 0, grip 1 and swallowing mass 9, and two bodies of mass and radius 1, at rest 107 apart. They're bound, so they should merge. They bounce and escape, and their energy goes from -0.0093 to +0.0121. That happened at 27 of the 100 whole distances from 100 to 199, at 24 with a step of 0.1, and at none with a step of 0.01 or a restitution of 0.95. For rocks of true size, a bounce changed the energy by up to 2.5% of their binding energy, either way. It follows from judging by leapfrog's velocities, but rule 8 reads as if it couldn't happen.
3. **The advised step misses particular hits.** I aimed 40 pairs of true-size rocks dead center at 1 AU a year, by running them back a quarter of a lap from contact. None hit with a step of 0.005, and all did with 0.001. This matters more now that a student can pause when one chosen rock is hit.
4. **Crowds fail or fill memory.** 5,000 rocks dropped from rest fail with `StepTooLong` at 0.175 years. 5,000 with radii in km by mistake take 1 GB, and merge into one body.

### What I tried, from Rust
- About 19,000 generated runs of 2 to 200 bodies, with 260,000 collisions: clouds, lattices full of ties, collapsing rings and disks, in three sets of units, far from the origin and moving, with and without gravity and bouncing. Mass and momentum held, a restart from `bodies()` matched at every step, and random pauses matched an unbroken run to the bit. With G at 0 and under 100 bodies, paths rebuilt from the reports never passed through each other.
- Lone planets for 5,000 laps, at eccentricities up to 0.995 and 30 to 200 steps a lap. None left its orbit.
- No bodies, extreme ids and durations, a callback that panics or runs another simulation, a handle moved between threads, opening angles from 0 to 1e50, the demo's arguments and the README's examples. A `max_checks` of `usize::MAX` is refused, as "-1 isn't a Size", since its range ends at 2^56.
- Times for 3,000 and 20,000 bodies, with an outlier, a bullet, a flat or moving disk, a giant star and a touching chain. Only far-fetched cases were slow: two disks of 20,000 take 80 times as long 1e9 AU apart as 2e5 AU apart, and one body takes 13 s to sweep up 20,000 in a step.

## 2027-01-07, a second review, at 612a4ae
I found no new bug. The code hasn't changed since the review above, so `Settings` still isn't `Copy`. I looked where that review didn't: at gravity against separate integrations, at collisions among thousands of bodies with gravity on, and at the library inside a long-running host.

### For the owner to decide
None of these breaks a rule, but each could mislead or stop a student.
1. **A pair that starts deep inside each other can bounce thousands of times, or fail the run.** Take G 1, step 0.1, restitution 0.5, sticking speed 0, grip 1 and swallowing mass 9, and two bodies of mass and radius 1, 0.01 apart, with one moving sideways at 2. They're bound, and report 105,272 bounces before they merge, or 4,262 with a step of 0.001. At 0.001 apart, the first step fails with `StepTooLong`. It follows from judging an overlapped pair again after each kick. In 25 of 300 disks like the demo's, but with a grip of 1, one pair bounced over 100 times in the first ten steps, and the worst 22,443 times. With the advised grip of √500, no pair bounced more than twice.
2. **A shorter step doesn't make a close pass more exact,** until it's hundreds of times shorter or more. README.md says to shorten the step until the answer stops changing. After a slow pass between two Earths, their speed at infinity was off by up to 0.2% to 0.4% at each of four steps from 0.005 to 0.00001 years. In the Pythagorean three-body problem (masses 3, 4 and 5 with no radius, at rest at (1, 3), (-2, -1) and (1, -1), with G 1), the lightest should be at (6.93, 20.26) at time 70. Steps from 0.1 to 0.000001 gave six different endings, none of them right, with the energy off by 0.07% to 0.7% and no trend. That problem is very sensitive, but no setting helps. Whether two lone Earths hit was right to about 0.1% of the touching distance.
3. **A lone planet's orbit turns, and no document says so.** At the advised step, with an eccentricity of 0.05, its perihelion goes back 90° in 1,000 laps. At 0.3 it goes forward 22°. Its size and shape hold, but a student could take the turning for physics.
4. **`force_error` reads low beside a second heavy body,** whose pull counts as the disk's own. With an opening angle of 2, the demo's disk after a year reads 4.3%. Add a Jupiter at 2.5 AU and it reads 0.27%, or a second Sun at 20 AU and it reads 0.08%. Both are near or under the 0.2% that README.md gives for the default angle.

### What I tried, from Rust
- About 2,000 generated disks and clouds of 60 to 3,300 bodies, for 60 steps, mostly with gravity, and with and without bouncing. I checked each merger and bounce against README.md's rules, and every pair in every step. None was wrong, and no step failed. I took 580 pairs that would have met on a straight line from the start of a step to its end, and integrated them finely. All were true misses.
- About 250 lone planets for 5,000 laps, started anywhere on the orbit, with up to a star's mass, or eccentricities up to 0.9999, or from a quarter of a step to 400 steps a lap. The orbit's size always held to 0.7%. README.md's 0.05% is for a start at the far end, and other starts gave up to 0.13% at the same eccentricities.
- The Moon for 1,000 years, and closer moons for 200, including those whose lap is a whole number of steps. None was lost. Disks around a double star, and beside a Jupiter, had about the same eccentricities with the tree as without it, apart from a rise from 0.00002 to 0.00003 around a hot Jupiter.
- Fast passes, which README.md calls right only on average. A turn of 0.01 radians was off by up to 20%, and one of 0.1 by up to 2%.
- The crates built before bouncing and before pausing. A full disk, a lone planet, a comet and a million one-step calls gave the same bits as now, in the same time to within this machine's noise. A small disk also matched on one core, and without AVX-512.
- 300,000 simulations made and dropped, 3,000 closed by a callback's error, 100,000 alive at once, 32 running at once, and eight threads reading one. Nothing leaked, hung or failed.
