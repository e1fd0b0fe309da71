[package]
name = "caller"
edition = "2021"

[dependencies]
stet_games = { path = "../dist/rust" }
