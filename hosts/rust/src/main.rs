//! Grows planets from a disk of rocks, and draws the largest one's family tree.
use nursery::{orbit, scatter, Families, EARTH_MASS, GRAVITY, SUN};
use std::{env, error::Error, process::ExitCode, time::Instant};
use stet_rubble::{Settings, Simulation};

const USAGE: &str = "usage: nursery [ROCKS [YEARS]]";

fn main() -> ExitCode {
    match run() {
        Ok(()) => ExitCode::SUCCESS,
        Err(error) => {
            eprintln!("{error}");
            ExitCode::FAILURE
        }
    }
}

fn run() -> Result<(), Box<dyn Error>> {
    let rocks: usize = env::args().nth(1).map_or(Ok(3000), |n| n.parse()).or(Err(USAGE))?;
    let years: f64 = env::args().nth(2).map_or(Ok(1000.0), |n| n.parse()).or(Err(USAGE))?;

    let settings = Settings::with_defaults(GRAVITY, 1.0 / 200.0);
    let mut simulation = Simulation::new(&settings, &scatter(rocks, 500.0))?;
    let mut families = Families::default();
    let started = Instant::now();

    println!("  year  rocks  largest (Earths)  tree error  seconds");
    for frame in 0..=10 {
        let duration = if frame == 0 { 0.0 } else { years / 10.0 };
        simulation.advance(duration, |merger| {
            families.record(merger);
            Ok(())
        })?;
        let rocks = &simulation.bodies()?[1..];
        println!(
            "{:6.1} {:6} {:17.3} {:10.2}% {:8.1}",
            simulation.time()?,
            rocks.len(),
            rocks.iter().map(|rock| rock.mass).fold(0.0, f64::max) / EARTH_MASS,
            100.0 * simulation.force_error()?.typical,
            started.elapsed().as_secs_f64(),
        );
    }

    let (stars, mut planets): (Vec<_>, Vec<_>) =
        simulation.bodies()?.into_iter().partition(|body| body.id == SUN.id);
    planets.sort_by(|a, b| b.mass.total_cmp(&a.mass));
    println!("\nplanet  Earths     AU  eccentricity  made from");
    for planet in planets.iter().take(8) {
        let (axis, eccentricity) = orbit(planet, &stars[0]);
        let (earths, count) = (planet.mass / EARTH_MASS, families.ancestors(planet.id));
        println!("{:6} {earths:7.3} {axis:6.2} {eccentricity:13.3} {count:10}", planet.id);
    }

    if let Some(largest) = planets.first() {
        println!("\n#{} and its largest ancestors", largest.id);
        print!("{}", families.draw(largest.id, largest.mass / 25.0, ""));
    }
    Ok(())
}
