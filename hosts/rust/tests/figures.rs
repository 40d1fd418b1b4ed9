//! Holds the figures that README.md gives for the library's limits.
use nursery::{scatter, GRAVITY, SUN};
use stet_rubble::{Body, Settings, Simulation, Vector};

fn xy(x: f64, y: f64) -> Vector {
    Vector { x, y, z: 0.0 }
}

#[track_caller]
fn assert_near(found: f64, expected: f64, tolerance: f64) {
    assert!((found - expected).abs() <= tolerance, "{found} isn't {expected} ± {tolerance}");
}

#[test]
fn another_giant_lowers_the_reading_of_the_trees_error() {
    let settings = Settings::with_defaults(GRAVITY, 1.0 / 200.0);
    let mut disk = Simulation::new(&settings, &scatter(3000, 500.0)).unwrap();
    disk.advance(1.0, |_| Ok(())).unwrap();

    let too_wide = Settings { opening_angle: 2.0, ..settings };
    let giant = |mass, x| Some(Body { id: -1, mass, position: xy(x, 0.0), ..SUN });
    for (added, percent) in [(None, 4.3), (giant(0.00095, 2.5), 0.29), (giant(1.0, 20.0), 0.08)] {
        let mut bodies = disk.bodies().unwrap();
        bodies.extend(added);
        let error = Simulation::new(&too_wide, &bodies).unwrap().force_error().unwrap();
        assert_near(100.0 * error.typical, percent, percent / 10.0);
    }
}
