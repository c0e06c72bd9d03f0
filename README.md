# Fihris

Builds a scholarly book's Arabic and English indexes, for a typesetting program in Rust.
