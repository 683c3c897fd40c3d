// What a growth check knows of each place so far.

import ./states { State, omega }

pub type Verdict = unsettled | bounded | grows

// Settles each place that has omega in one of these states.
pub fn note_growth(edit verdicts: List<Verdict>, found: [State]) {
  for state in found {
    for place, count in state {
      if count == omega { verdicts[place] = :grows }
    }
  }
}
