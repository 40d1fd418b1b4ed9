#!/bin/sh
# Runs each of README.md's Rust programs in a crate that's set up as it says, and compares what the
# program prints with the text block that follows it. dist/rust has to be built first.
set -eu

crate=tmp/readme
rm -rf $crate/src $crate/expected
mkdir -p $crate/src/bin $crate/expected
cat > $crate/Cargo.toml <<END
[package]
name = "readme"
version = "0.1.0"
edition = "2021"

[dependencies]
stet_rubble = { path = "../../dist/rust" }
END

awk -v crate=$crate '
  /^```rust$/ { count++; file = crate "/src/bin/example" count ".rs"; next }
  /^```text$/ { file = crate "/expected/example" count; next }
  /^```/ { file = "" }
  file { print > file }
' README.md

for program in $crate/src/bin/*.rs; do
  name=$(basename "$program" .rs)
  cargo run --offline --quiet --manifest-path $crate/Cargo.toml --bin "$name" > $crate/printed
  diff "$crate/expected/$name" $crate/printed
done
