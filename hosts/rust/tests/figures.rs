//! Holds the figures that README.md gives for the library's limits.
use nursery::{orbit, scatter, GRAVITY, SUN};
use std::f64::consts::TAU;
use stet_rubble::{Body, Bouncing, Collision, Settings, Simulation, Vector};

fn xy(x: f64, y: f64) -> Vector {
    Vector { x, y, z: 0.0 }
}

#[track_caller]
fn assert_near(found: f64, expected: f64, tolerance: f64) {
    assert!((found - expected).abs() <= tolerance, "{found} isn't {expected} ± {tolerance}");
}

#[test]
fn another_giant_lowers_the_reading_of_the_trees_error() {
    let settings = Settings::with_defaults(GRAVITY, 1.0 / 200.0);
    let mut disk = Simulation::new(&settings, &scatter(3000, 500.0)).unwrap();
    disk.advance(1.0, |_| Ok(())).unwrap();

    let too_wide = Settings { opening_angle: 2.0, ..settings };
    let giant = |mass, x| Some(Body { id: -1, mass, position: xy(x, 0.0), ..SUN });
    for (added, percent) in [(None, 4.3), (giant(0.00095, 2.5), 0.29), (giant(1.0, 20.0), 0.08)] {
        let mut bodies = disk.bodies().unwrap();
        bodies.extend(added);
        let error = Simulation::new(&too_wide, &bodies).unwrap().force_error().unwrap();
        assert_near(100.0 * error.typical, percent, percent / 10.0);
    }
}

/// Returns two bodies of mass and radius 1 that are closing along x. G is 1 for these.
fn head_on(distance: f64, speed: f64) -> [Body; 2] {
    let ball = |id, position, velocity| Body { id, mass: 1.0, radius: 1.0, position, velocity };
    [ball(1, xy(0.0, 0.0), xy(0.0, 0.0)), ball(2, xy(distance, 0.0), xy(-speed, 0.0))]
}

fn kinetic_energy(pair: &[Body]) -> f64 {
    pair.iter().map(|body| body.velocity.x.powi(2) / 2.0).sum()
}

fn energy(pair: &[Body]) -> f64 {
    kinetic_energy(pair) - 1.0 / (pair[1].position.x - pair[0].position.x).abs()
}

fn run(pair: &[Body], step: f64, restitution: f64, duration: f64) -> (Vec<Collision>, Vec<Body>) {
    let bouncing = Bouncing { restitution, sticking_speed: 0.0, grip: 1.0, swallowing_mass: 9.0 };
    let settings = Settings { bouncing: Some(bouncing), ..Settings::with_defaults(1.0, step) };
    let (mut simulation, mut heard) = (Simulation::new(&settings, pair).unwrap(), Vec::new());
    simulation.advance_with_bounces(duration, |collision| Ok(heard.push(collision))).unwrap();
    (heard, simulation.bodies().unwrap())
}

#[test]
fn an_elastic_bounce_can_free_a_pair_thats_barely_bound() {
    let pair = head_on(107.0, 0.0);
    let (heard, left) = run(&pair, 1.0, 1.0, 1000.0);
    let [Collision::Bounce(bounce)] = heard[..] else { panic!("it wasn't one bounce: {heard:?}") };
    assert_near(bounce.time, 868.3, 0.05);
    assert_near(kinetic_energy(&bounce.after), kinetic_energy(&bounce.before), 1e-14);
    assert_near(energy(&pair), -0.0093, 0.00005);
    assert_near(energy(&left), 0.0121, 0.00005);

    for (step, restitution) in [(1.0, 0.95), (0.01, 1.0)] {
        let (heard, _) = run(&pair, step, restitution, 1000.0);
        assert!(matches!(heard[..], [Collision::Merger(_)]), "{heard:?}");
    }
}

#[test]
fn an_elastic_bounce_changes_a_runs_energy_either_way() {
    let binding_energy = 0.5;
    for (step, slow, fast) in [(1.0, 5.0, 20.0), (0.1, 8.0, 21.0), (0.01, 0.8, 2.1)] {
        for (speed, percent) in [(1.0, slow), (4.0, fast)] {
            // The change depends on where the touch falls between two kicks.
            let (mut lowest, mut highest) = (0.0_f64, 0.0_f64);
            for i in 0..200 {
                let distance = 20.0 + 0.0213 * f64::from(i);
                let pair = head_on(distance, speed);
                let (heard, left) = run(&pair, step, 1.0, 2.0 * distance / speed);
                assert!(matches!(heard[..], [Collision::Bounce(_)]), "{heard:?}");
                let change = 100.0 * (energy(&left) - energy(&pair)) / binding_energy;
                (lowest, highest) = (lowest.min(change), highest.max(change));
            }
            assert_near(highest, percent, percent / 10.0);
            assert_near(lowest, -percent, percent / 10.0);
        }
    }
}

/// Returns how many degrees a lone planet's perihelion goes forward in 1,000 laps.
fn turning(eccentricity: f64, step: f64) -> f64 {
    let position = xy(1.0 + eccentricity, 0.0);
    let velocity = xy(0.0, TAU * ((1.0 - eccentricity) / (1.0 + eccentricity)).sqrt());
    let bodies = [SUN, Body { id: 1, mass: 3e-6, radius: 0.0, position, velocity }];
    let mut simulation = Simulation::new(&Settings::with_defaults(GRAVITY, step), &bodies).unwrap();
    simulation.advance(1000.0, |_| Ok(())).unwrap();
    let [star, planet] = simulation.bodies().unwrap()[..] else { panic!("they merged") };
    let (axis, now) = orbit(&planet, &star);
    assert_near(axis, 1.0, 0.0001);
    assert_near(now, eccentricity, 0.0001);

    // This is the eccentricity vector reversed, so it points at the aphelion, which began along x.
    let between = |a: Vector, b: Vector| xy(a.x - b.x, a.y - b.y);
    let (r, v) = (between(planet.position, star.position), between(planet.velocity, star.velocity));
    let spin = (r.x * v.y - r.y * v.x) / (GRAVITY * (star.mass + planet.mass));
    let distance = r.x.hypot(r.y);
    f64::atan2(r.y / distance + spin * v.x, r.x / distance - spin * v.y).to_degrees()
}

#[test]
fn a_nearly_circular_orbit_turns_back_a_quarter_as_far_at_half_the_step() {
    for (step, degrees) in [(0.005, -89.5), (0.0025, -22.4), (0.00125, -5.6)] {
        assert_near(turning(0.05, step), degrees, 0.1);
    }
}

#[test]
fn an_eccentric_orbit_can_turn_either_way_and_more_at_half_the_step() {
    assert_near(turning(0.3, 0.005), 22.0, 1.0);
    assert_near(turning(0.3, 0.0025), -30.0, 1.0);
}
