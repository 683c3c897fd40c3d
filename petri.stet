// Weighted Petri nets over your own types for places and transitions.

pub module

import ./src/marking

pub type Count = marking.Count
pub type Marking<Place: Key + Copy + Owned> = marking.Marking<Place>
pub type Overflow<Place: Owned> = marking.Overflow<Place>
