//! Calls the built library as a simulator would.
use stet_rubble::{stet, Body, Problem, Quantity, Settings, Simulation, Vector};

const SETTINGS: Settings =
    Settings { gravity: 1.0, step: 0.03, opening_angle: 0.7, max_kicks: 100_000 };

fn xy(x: f64, y: f64) -> Vector {
    Vector { x, y, z: 0.0 }
}

fn star() -> Body {
    Body { id: 0, mass: 1.0, radius: 0.005, position: xy(0.0, 0.0), velocity: xy(0.0, 0.0) }
}

#[test]
fn bodies_come_back_as_they_were_given() {
    let simulation = Simulation::new(&SETTINGS, &[star()]).unwrap();
    assert_eq!(simulation.bodies().unwrap(), [star()]);
}

#[test]
fn a_bad_body_is_refused_with_a_reason() {
    let Err(stet::Error::Failed(problem)) =
        Simulation::new(&SETTINGS, &[Body { mass: f64::NAN, ..star() }])
    else {
        panic!("the body wasn't refused");
    };
    assert_eq!(problem, Problem::BadBody { id: 0, quantity: Quantity::Mass });
    assert_eq!(problem.to_string(), "body 0's mass must be from 1e-50 to 1e+50");
}
