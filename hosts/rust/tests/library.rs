//! Calls the built library as a simulator would, at full size.
use nursery::{orbit, scatter, Families, EARTH_MASS, GRAVITY, SUN};
use std::{collections::HashMap, thread};
use stet_rubble::{
    stet, Body, Bouncing, Collision, Ending, Problem, Quantity, Reply, Settings, Simulation, Vector,
};

fn start(bodies: &[Body]) -> Result<Simulation, stet::Error<Problem>> {
    Simulation::new(&Settings::with_defaults(GRAVITY, 1.0 / 200.0), bodies)
}

const ELASTIC: Bouncing =
    Bouncing { restitution: 1.0, sticking_speed: 0.0, grip: 1.0, swallowing_mass: 1e50 };

/// Starts a light rock between two that are too heavy for it to move.
fn rattle(bouncing: Bouncing, speed: f64) -> Result<Simulation, stet::Error<Problem>> {
    let along = |x| Vector { x, y: 0.0, z: 0.0 };
    let rock =
        |id, mass, x, v| Body { id, mass, radius: 1.0, position: along(x), velocity: along(v) };
    let bodies = [rock(1, 1e40, -3.0, 0.0), rock(2, 1.0, 0.0, speed), rock(3, 1e40, 3.0, 0.0)];
    let settings = Settings { bouncing: Some(bouncing), ..Settings::with_defaults(0.0, 1.0) };
    Simulation::new(&settings, &bodies)
}

// Starting a run

#[test]
fn bodies_come_back_as_they_were_given() {
    let simulation = start(&[SUN]).unwrap();
    assert_eq!(simulation.bodies().unwrap(), [SUN]);
}

#[test]
fn a_bad_body_is_refused_with_a_reason() {
    let Err(stet::Error::Failed(problem)) = start(&[Body { mass: f64::NAN, ..SUN }]) else {
        panic!("the body wasn't refused");
    };
    assert_eq!(problem, Problem::BadBody { id: 0, quantity: Quantity::Mass });
    assert_eq!(problem.to_string(), "body 0's mass must be from 1e-50 to 1e+50");
}

#[test]
fn a_bad_grip_is_refused_with_a_reason() {
    let Err(stet::Error::Failed(problem)) = rattle(Bouncing { grip: 0.5, ..ELASTIC }, 1.0) else {
        panic!("the grip wasn't refused");
    };
    assert_eq!(problem.to_string(), "the grip must be from 1 to 1e+50");
}

// Long runs and full disks

#[test]
fn a_lone_planet_keeps_its_orbit_for_five_thousand_laps() {
    for eccentricity in [0.0f64, 0.5, 0.9, 0.99] {
        let speed = (GRAVITY * (1.0 - eccentricity) / (1.0 + eccentricity)).sqrt();
        let planet = Body {
            id: 1,
            mass: EARTH_MASS,
            radius: 4e-5,
            position: Vector { x: 1.0 + eccentricity, y: 0.0, z: 0.0 },
            velocity: Vector { x: 0.0, y: speed, z: 0.0 },
        };
        let mut simulation = start(&[SUN, planet]).unwrap();
        for _ in 0..500 {
            simulation.advance(10.01, |_| panic!("the planet hit the star")).unwrap();
            let bodies = simulation.bodies().unwrap();
            let (axis, now) = orbit(&bodies[1], &bodies[0]);

            // Leapfrog's energy wobbles on the way past the star, and is back by the far half.
            let distance = (bodies[1].position.x - bodies[0].position.x)
                .hypot(bodies[1].position.y - bodies[0].position.y);
            let limit = if distance > 1.0 { 0.0005 } else { 0.005 };
            assert!((axis - 1.0).abs() < limit, "{axis} AU at eccentricity {eccentricity}");
            assert!((now - eccentricity).abs() < 0.001, "{now} began as {eccentricity}");
        }
    }
}

/// Returns the total mass, and then the momentum along each axis.
fn totals(bodies: &[Body]) -> [f64; 4] {
    let sum = |of: fn(&Body) -> f64| bodies.iter().map(|body| body.mass * of(body)).sum();
    [sum(|_| 1.0), sum(|b| b.velocity.x), sum(|b| b.velocity.y), sum(|b| b.velocity.z)]
}

#[test]
fn five_thousand_rocks_keep_their_mass_momentum_and_ancestors() {
    let bodies = scatter(5000, 500.0);
    let mut simulation = start(&bodies).unwrap();
    let mut families = Families::default();
    simulation
        .advance(5.0, |merger| {
            families.record(merger);
            Ok(())
        })
        .unwrap();

    let left = simulation.bodies().unwrap();
    assert!(left.len() < 4000);
    assert_eq!(left.iter().map(|body| families.ancestors(body.id)).sum::<usize>(), bodies.len());
    let (before, after) = (totals(&bodies), totals(&left));
    assert!((after[0] - before[0]).abs() < 1e-12);
    assert!((1..4).all(|axis| (after[axis] - before[axis]).abs() < 1e-17));
    assert!(simulation.force_error().unwrap().typical < 0.01);
}

#[test]
fn no_pair_in_a_calm_disk_bounces_more_than_ten_times_in_ten_steps() {
    // These are 120 disks like the demo's, each with dozens of pairs that overlap at the start.
    let Body { mass, radius, .. } = scatter(3000, 500.0)[1];
    for rocks in scatter(120 * 3000, 500.0)[1..].chunks(3000) {
        let mut bodies = vec![SUN];
        bodies.extend(rocks.iter().map(|&rock| Body { mass, radius, ..rock }));
        let bouncing = Some(Bouncing { restitution: 0.5, swallowing_mass: 0.1, ..ELASTIC });
        let settings = Settings { bouncing, ..Settings::with_defaults(GRAVITY, 1.0 / 200.0) };
        let mut counts = HashMap::new();
        let count = |collision| {
            if let Collision::Bounce(bounce) = collision {
                *counts.entry(bounce.before.map(|body| body.id)).or_insert(0) += 1;
            }
            Ok(())
        };
        Simulation::new(&settings, &bodies).unwrap().advance_with_bounces(0.05, count).unwrap();
        let most = counts.into_values().max().unwrap();
        assert!(most <= 10, "a pair bounced {most} times");
    }
}

#[test]
fn runs_on_several_threads_at_once_agree_to_the_bit() {
    let run = || {
        let mut simulation = start(&scatter(2000, 500.0)).unwrap();
        simulation.advance(0.25, |_| Ok(())).unwrap();
        simulation.bodies().unwrap()
    };
    let on_one_core = stet::Limits::new().loop_threads(1).run(run);
    for thread in [(); 3].map(|_| thread::spawn(run)) {
        assert_eq!(thread.join().unwrap(), on_one_core);
    }
}

// Pausing

/// Pauses at every collision until the given time, and returns them all.
fn pause_at_each(simulation: &mut Simulation, end: f64) -> Vec<Collision> {
    let mut heard = Vec::new();
    loop {
        let (duration, count) = (end - simulation.time().unwrap(), heard.len());
        let ending = simulation.advance_with_pauses(duration, |collision| {
            heard.push(collision);
            Ok(Reply::Pause)
        });
        if ending.unwrap() == Ending::Finished {
            assert_eq!(heard.len(), count);
            return heard;
        }
        assert_eq!(heard.len(), count + 1);
    }
}

#[test]
fn pausing_changes_nothing_in_a_full_disk_or_in_steps_of_400_000_bounces() {
    let disk = || start(&scatter(5000, 500.0)).unwrap();
    let rattling = || rattle(ELASTIC, 8e5).unwrap();
    for (mut paused, mut unbroken, least) in
        [(disk(), disk(), 500), (rattling(), rattling(), 799_000)]
    {
        let heard = pause_at_each(&mut paused, 2.0);
        assert!(heard.len() > least);
        let mut expected = heard.into_iter();
        let compare = |collision| Ok(assert_eq!(Some(collision), expected.next()));
        unbroken.advance_with_bounces(2.0, compare).unwrap();
        assert_eq!(expected.next(), None);
        assert_eq!(paused.bodies().unwrap(), unbroken.bodies().unwrap());
    }
}

#[test]
fn a_step_that_has_been_reported_leaves_its_memory_to_the_next() {
    let outcome = stet::Limits::new().memory(300 << 20).run(|| {
        let mut simulation = rattle(ELASTIC, 8e5).unwrap();
        simulation.advance_with_pauses(1.0, |_| Ok(Reply::Pause))?;
        simulation.advance(2.0, |_| panic!("they merged"))
    });
    assert!(outcome.is_ok(), "{outcome:?}");
}

// Calls that fail

#[test]
fn a_step_in_the_wrong_units_fails() {
    let year_in_seconds = 3.156e7;
    let settings = Settings::with_defaults(GRAVITY, year_in_seconds / 200.0);
    for rocks in [1, 1000] {
        let mut simulation = Simulation::new(&settings, &scatter(rocks, 1.0)).unwrap();
        let outcome = simulation.advance(year_in_seconds, |_| Ok(()));
        assert!(matches!(outcome, Err(stet::Error::Failed(Problem::StepTooLong(..)))));
    }
}

#[test]
fn endless_rattling_fails_without_filling_memory() {
    let outcome = stet::Limits::new().memory(300 << 20).run(|| {
        rattle(ELASTIC, 1e15).unwrap().advance_with_bounces(1.0, |_| panic!("it reported"))
    });
    assert!(matches!(outcome, Err(stet::Error::Failed(Problem::StepTooLong(..)))), "{outcome:?}");
}

#[test]
fn an_error_from_any_callback_comes_back_and_closes_the_simulation() {
    fn expect_error<T>(outcome: Result<T, stet::Error<Problem>>, simulation: &Simulation) {
        let Err(stet::Error::Call(error)) = outcome else { panic!("the error was lost") };
        assert!(error.handles_closed && simulation.time().is_err());
        assert_eq!(error.cause.unwrap().to_string(), "no paper");
    }

    let mut merging = start(&[SUN, Body { id: 1, ..SUN }]).unwrap();
    expect_error(merging.advance(1.0, |_| Err("no paper".into())), &merging);

    let [mut bouncing, mut pausing, mut paused] = [(); 3].map(|_| rattle(ELASTIC, 10.0).unwrap());
    let outcome = bouncing.advance_with_bounces(1.0, |collision| {
        assert!(matches!(collision, Collision::Bounce(_)));
        Err("no paper".into())
    });
    expect_error(outcome, &bouncing);
    expect_error(pausing.advance_with_pauses(1.0, |_| Err("no paper".into())), &pausing);

    // After a pause, the error is for a bounce that was waiting, before any step is taken.
    assert_eq!(paused.advance_with_pauses(1.0, |_| Ok(Reply::Pause)).unwrap(), Ending::Paused);
    expect_error(paused.advance_with_pauses(1.0, |_| Err("no paper".into())), &paused);
}
