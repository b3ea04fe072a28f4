// An athlete starts with this many tries, and gets them all back with each clearance.
pub const tries_allowed = 3
