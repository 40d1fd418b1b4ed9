//! What callers may do with the crate's types. Stet works that out from each type's fields, so a new
//! field can take some of it away without a word. This file would then fail to compile.
use std::{error::Error, fmt::Debug, fmt::Display, hash::Hash, str::FromStr};
use stet_rubble::{
    stet, Body, Bounce, Bouncing, Collision, Ending, ForceError, Merger, Problem, Quantity, Reply,
    Settings, Simulation, Vector,
};

macro_rules! assert_traits {
    ($($ty:ty),+: $($bounds:tt)+) => {{
        fn has<T: $($bounds)+>() {}
        $(has::<$ty>();)+
    }};
}

#[test]
fn the_librarys_types_can_still_be_copied_cloned_compared_and_printed() {
    assert_traits!(Body, Bounce, Bouncing, ForceError, Vector: Copy + PartialEq + Debug);
    assert_traits!(Collision, Merger, Settings: Clone + PartialEq + Debug);
    assert_traits!(Ending, Quantity, Reply: Copy + Ord + Hash + Debug + AsRef<str> + FromStr);
    assert_traits!(Problem: Clone + Ord + Hash + Debug + Display + Error);
    assert_traits!(Simulation: Debug);
}

#[test]
fn so_can_the_types_that_stet_adds() {
    assert_traits!(stet::Error<Problem>, stet::CallError, stet::BoxError: Debug + Display);
    assert_traits!(stet::ErrorKind: Copy + Eq + Hash + Debug);
    assert_traits!(stet::Limits: Clone + Debug);
    assert_traits!(stet::Unfit, stet::UnknownCase: Copy + Eq + Debug + Display);
    assert_traits!(stet::Micros: Copy + Ord + Hash + Debug);
    assert_traits!(stet::Json: Clone + Ord + Hash + Debug + Display);
}
