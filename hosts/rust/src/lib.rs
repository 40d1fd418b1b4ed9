//! The parts of a simulator that the library leaves to its caller: starting conditions, and a
//! record of who merged with whom. Units are AU, years and solar masses.
use std::{collections::HashMap, f64::consts::TAU};
use stet_rubble::{Body, Merger, Vector};

pub const GRAVITY: f64 = TAU * TAU;
pub const EARTH_MASS: f64 = 3.003e-6;
const EARTH_RADIUS: f64 = 4.26e-5;

pub const SUN: Body = Body { id: 0, mass: 1.0, radius: 0.00465, position: ZERO, velocity: ZERO };
const ZERO: Vector = Vector { x: 0.0, y: 0.0, z: 0.0 };

/// Returns the Sun and ten Earths' worth of rocks, from 1 to 2 AU. Each is `inflation` times as wide
/// as a real rock, since real ones would take millions of years to make planets.
pub fn scatter(count: usize, inflation: f64) -> Vec<Body> {
    scatter_stirred(count, inflation, 1.0)
}

/// Does the same, with the rocks' random speeds `stirring` times as high.
pub fn scatter_stirred(count: usize, inflation: f64, stirring: f64) -> Vec<Body> {
    let mut state = 1u64;
    let mut random = move || {
        state = state.wrapping_mul(6364136223846793005).wrapping_add(1442695040888963407);
        (state >> 11) as f64 / (1u64 << 53) as f64
    };
    let earths = 10.0 / count as f64;
    let rocks = (1..=count as i64).map(|id| {
        let distance = 1.0 + random();
        let (sin, cos) = (TAU * random()).sin_cos();
        let speed = (GRAVITY / distance).sqrt();
        let mut stir = || 0.04 * stirring * speed * (random() - 0.5);
        Body {
            id,
            mass: earths * EARTH_MASS,
            radius: inflation * EARTH_RADIUS * earths.cbrt(),
            position: Vector { x: distance * cos, y: distance * sin, z: 0.0 },
            velocity: Vector { x: stir() - speed * sin, y: stir() + speed * cos, z: stir() / 2.0 },
        }
    });
    std::iter::once(SUN).chain(rocks).collect()
}

/// Returns the semi-major axis and the eccentricity of a body's orbit around a star.
pub fn orbit(body: &Body, star: &Body) -> (f64, f64) {
    let between = |a: Vector, b: Vector| [a.x - b.x, a.y - b.y, a.z - b.z];
    let dot = |a: [f64; 3], b: [f64; 3]| a[0] * b[0] + a[1] * b[1] + a[2] * b[2];
    let (r, v) = (between(body.position, star.position), between(body.velocity, star.velocity));
    let pull = GRAVITY * (star.mass + body.mass);
    let axis = 1.0 / (2.0 / dot(r, r).sqrt() - dot(v, v) / pull);
    let spin_squared = dot(r, r) * dot(v, v) - dot(r, v).powi(2);
    (axis, (1.0 - spin_squared / (pull * axis)).max(0.0).sqrt())
}

/// The mergers that each id has lived through, oldest first.
#[derive(Default)]
pub struct Families(HashMap<i64, Vec<Merger>>);

impl Families {
    pub fn record(&mut self, merger: Merger) {
        self.0.entry(merger.child.id).or_default().push(merger);
    }

    /// Returns each body that this one has swallowed, and when.
    fn meals(&self, id: i64) -> impl Iterator<Item = (f64, &Body)> {
        let mergers = self.0.get(&id).into_iter().flatten();
        let parents = mergers.flat_map(|m| m.parents.iter().map(|parent| (m.time, parent)));
        parents.filter(move |(_, parent)| parent.id != id)
    }

    /// Counts the first bodies that have ended up in this one.
    pub fn ancestors(&self, id: i64) -> usize {
        1 + self.meals(id).map(|(_, meal)| self.ancestors(meal.id)).sum::<usize>()
    }

    /// Draws a body's family tree, leaving out the branches that are lighter than `least_mass`.
    pub fn draw(&self, id: i64, least_mass: f64, indent: &str) -> String {
        let meals: Vec<_> = self.meals(id).filter(|(_, meal)| meal.mass >= least_mass).collect();
        let mut text = String::new();
        for (i, (year, meal)) in meals.iter().enumerate() {
            let (branch, stem) =
                if i + 1 < meals.len() { ("├─", "│  ") } else { ("└─", "   ") };
            let earths = meal.mass / EARTH_MASS;
            text +=
                &format!("{indent}{branch} #{}, {earths:.3} Earths, in year {year:.1}\n", meal.id);
            text += &self.draw(meal.id, least_mass, &format!("{indent}{stem}"));
        }
        text
    }
}
