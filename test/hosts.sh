#!/bin/sh
# Builds the crate, and runs the Rust caller's tests and README.md's programs against it.
set -eu

stet build --lib rust rubble.stet -o dist/rust
cargo test --release --offline --quiet --manifest-path hosts/rust/Cargo.toml
sh hosts/readme.sh
