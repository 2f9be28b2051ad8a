# What Each Side Has Seen
A fog-of-war library for a game that's written in C. SPEC.md says what it's for.
