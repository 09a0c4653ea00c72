# optiongrid
A lossless coder for snapshots of option prices. SPEC.md describes it, and NOTES.md has its rules.
