[package]
name = "typesetter"
version = "0.1.0"
edition = "2021"

[dependencies]
stet_fihris = { path = "../../dist/rust" }
