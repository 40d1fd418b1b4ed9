# Rubble

A gravity library for Rust that advances thousands of bodies around a star, and merges those that collide.
