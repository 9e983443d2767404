#!/bin/sh
# Times compare_remedies against simulate_season, and both with the links in different orders. Run
# it from the project's top, on a quiet machine.
set -e

stet build --lib rust monsoon.stet -o dist/rust
cargo test --offline --quiet --release --manifest-path hosts/rust/Cargo.toml --test speed \
  -- --ignored --nocapture --test-threads 1
