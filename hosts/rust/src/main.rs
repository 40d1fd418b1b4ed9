//! Grows planets from a disk of rocks, and draws the largest one's family tree.
use nursery::{orbit, scatter_stirred, Families, EARTH_MASS, GRAVITY, SUN};
use std::{env, error::Error, process::ExitCode, time::Instant};
use stet_rubble::{Bouncing, Collision, Settings, Simulation};

const USAGE: &str = "usage: nursery [--bounce] [--stir] [ROCKS [YEARS]]";
const INFLATION: f64 = 500.0;

fn main() -> ExitCode {
    match run() {
        Ok(()) => ExitCode::SUCCESS,
        Err(error) => {
            eprintln!("{error}");
            ExitCode::FAILURE
        }
    }
}

fn run() -> Result<(), Box<dyn Error>> {
    let (flags, numbers): (Vec<_>, Vec<_>) =
        env::args().skip(1).partition(|arg| arg == "--bounce" || arg == "--stir");
    let has = |flag| flags.iter().any(|arg| arg == flag);
    let rocks: usize = numbers.first().map_or(Ok(3000), |n| n.parse()).or(Err(USAGE))?;
    let years: f64 = numbers.get(1).map_or(Ok(1000.0), |n| n.parse()).or(Err(USAGE))?;

    let bouncing = has("--bounce").then(|| Bouncing {
        restitution: 0.5,
        sticking_speed: 0.0,
        grip: INFLATION.sqrt(),
        swallowing_mass: SUN.mass / 10.0,
    });
    let settings = Settings { bouncing, ..Settings::with_defaults(GRAVITY, 1.0 / 200.0) };
    let stirring = if has("--stir") { 10.0 } else { 1.0 };
    let mut simulation = Simulation::new(&settings, &scatter_stirred(rocks, INFLATION, stirring))?;
    let (mut families, mut bounces) = (Families::default(), 0u64);
    let started = Instant::now();

    println!("  year  rocks  largest (Earths)  tree error  seconds");
    for frame in 0..=10 {
        let duration = if frame == 0 { 0.0 } else { years / 10.0 };
        simulation.advance_with_bounces(duration, |collision| {
            match collision {
                Collision::Bounce(_) => bounces += 1,
                Collision::Merger(merger) => families.record(merger),
            }
            Ok(())
        })?;
        let rocks = &simulation.bodies()?[1..];
        println!(
            "{:6.1} {:6} {:17.3} {:10.2}% {:8.1}",
            simulation.time()?,
            rocks.len(),
            rocks.iter().map(|rock| rock.mass).fold(0.0, f64::max) / EARTH_MASS,
            100.0 * simulation.force_error()?.typical,
            started.elapsed().as_secs_f64(),
        );
    }

    if bouncing.is_some() {
        println!("\nbounces: {bounces}");
    }

    let (stars, mut planets): (Vec<_>, Vec<_>) =
        simulation.bodies()?.into_iter().partition(|body| body.id == SUN.id);
    planets.sort_by(|a, b| b.mass.total_cmp(&a.mass));
    println!("\nplanet  Earths     AU  eccentricity  made from");
    for planet in planets.iter().take(8) {
        let (axis, eccentricity) = orbit(planet, &stars[0]);
        let (earths, count) = (planet.mass / EARTH_MASS, families.ancestors(planet.id));
        println!("{:6} {earths:7.3} {axis:6.2} {eccentricity:13.3} {count:10}", planet.id);
    }

    if let Some(largest) = planets.first() {
        println!("\n#{} and its largest ancestors", largest.id);
        print!("{}", families.draw(largest.id, largest.mass / 25.0, ""));
    }
    Ok(())
}
