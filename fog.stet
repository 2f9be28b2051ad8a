// Fog of war for scouts on hilly ground, for a game that's written in C.

pub module
