#!/bin/sh
# Builds the crate, and runs the Rust caller's tests against it.
set -e

stet build --lib rust fihris.stet -o dist/rust
cargo test --offline --quiet --manifest-path hosts/rust/Cargo.toml
