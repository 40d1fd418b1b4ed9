//! Times a student's whole run, from a crowded disk to about a dozen planets.
//! Usage: whole_run [ROCKS [YEARS [INFLATION]]]
use nursery::{scatter, Families, GRAVITY};
use std::hash::{DefaultHasher, Hasher};
use std::{env, error::Error, time::Instant};
use stet_rubble::{Settings, Simulation};

fn main() -> Result<(), Box<dyn Error>> {
    let argument = |n, default| env::args().nth(n).map_or(Ok(default), |text| text.parse::<u32>());
    let (rocks, years, inflation) = (argument(1, 5000)?, argument(2, 2000)?, argument(3, 400)?);
    let start = scatter(rocks as usize, inflation.into());

    let started = Instant::now();
    let mut simulation = Simulation::new(&Settings::with_defaults(GRAVITY, 1.0 / 200.0), &start)?;
    let (mut families, mut fingerprint) = (Families::default(), DefaultHasher::new());
    println!("  year  bodies  seconds");
    for call in 1..=years / 10 {
        simulation.advance(10.0, |merger| {
            fingerprint.write_u64(merger.time.to_bits());
            families.record(merger);
            Ok(())
        })?;
        let bodies = simulation.bodies()?;
        for body in &bodies {
            fingerprint.write_u64(body.position.x.to_bits());
        }
        if call.is_power_of_two() || call == years / 10 {
            println!("{:6} {:7} {:8.3}", 10 * call, bodies.len(), started.elapsed().as_secs_f64());
        }
    }

    // Orbits are chaotic, so two builds only agree on this if they agree on every bit.
    println!("fingerprint {:016x}", fingerprint.finish());
    Ok(())
}
