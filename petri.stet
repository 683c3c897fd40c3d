// Weighted Petri nets over your own types for places and transitions.

pub module
