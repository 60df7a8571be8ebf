# The Yam Overhead

A deduction game for the terminal, described in SPEC.md.
