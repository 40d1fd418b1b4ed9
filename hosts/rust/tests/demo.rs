//! Runs the demo as a student would.
use std::process::{Command, Output};

fn demo(arguments: &[&str]) -> Output {
    Command::new(env!("CARGO_BIN_EXE_nursery")).args(arguments).output().unwrap()
}

/// Returns what a run that succeeds prints.
fn printed(arguments: &[&str]) -> String {
    let output = demo(arguments);
    assert!(output.status.success());
    String::from_utf8(output.stdout).unwrap()
}

#[test]
fn the_demo_draws_a_family_tree() {
    assert!(printed(&["300", "20"]).contains("└─ #"));
}

#[test]
fn the_demo_counts_a_stirred_disks_bounces() {
    let text = printed(&["--bounce", "--stir", "1000", "20"]);
    let count = text.lines().find_map(|line| line.strip_prefix("bounces: ")).unwrap();
    assert!(count.parse::<u64>().unwrap() > 0);
}

#[test]
fn a_bad_argument_gets_only_the_usage() {
    let output = demo(&["many"]);
    assert_eq!(output.status.code(), Some(1));
    assert_eq!(output.stdout, b"");
    assert_eq!(output.stderr, b"usage: nursery [--bounce] [--stir] [ROCKS [YEARS]]\n");
}

#[test]
fn with_no_rocks_there_is_no_planet_and_no_family_tree() {
    assert!(printed(&["0", "10"]).ends_with("\nplanet  Earths     AU  eccentricity  made from\n"));
}
