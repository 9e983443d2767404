#!/bin/sh
# Runs the README's example in a crate of its own, and checks that it prints what the README shows.
set -e

crate=$(mktemp -d)
trap 'rm -rf "$crate"' EXIT

# Prints the README's code block in this language.
block() { sed -n '/^```'"$1"'$/,/^```$/p' README.md | sed '1d;$d'; }

stet build --lib rust monsoon.stet -o "$crate/dist/rust"
mkdir "$crate/src"
block rust > "$crate/src/main.rs"
cat > "$crate/Cargo.toml" <<END
[package]
name = "example"
version = "0.1.0"
edition = "2021"

[dependencies]
stet_monsoon = { path = "dist/rust" }
END

cargo run --offline --quiet --manifest-path "$crate/Cargo.toml" > "$crate/printed.txt"
block text | diff - "$crate/printed.txt"
