[package]
name = "nursery"
version = "0.1.0"
edition = "2021"

[dependencies]
stet_rubble = { path = "../../dist/rust" }
