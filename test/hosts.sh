#!/bin/sh
# Builds the crate, and runs the Rust caller's tests and README.md's program against it.
set -e

stet build --lib rust fihris.stet -o dist/rust
cargo test --offline --quiet --manifest-path hosts/rust/Cargo.toml

# Prints README.md's first block in the given language.
first_block() {
  awk -v opening="\`\`\`$1" 'inside && /^```/ { exit } inside; $0 == opening { inside = 1 }' README.md
}

mkdir -p tmp/readme/src
cp hosts/rust/Cargo.toml tmp/readme
first_block rust > tmp/readme/src/main.rs
cargo run --offline --quiet --manifest-path tmp/readme/Cargo.toml > tmp/readme/printed
first_block text | diff - tmp/readme/printed
