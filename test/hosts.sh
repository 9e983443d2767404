#!/bin/sh
# Builds the library as a crate, and runs the Rust planner's tests against it.
set -e

stet build --lib rust monsoon.stet -o dist/rust
cargo test --offline --quiet --manifest-path hosts/rust/Cargo.toml
