// The order in which a dive tries the rules: those that it has followed least come first.
//
// So it takes a job all the way along a line before it lets another in, and soon gets back to a
// state like the one it began in. The order in which the rules were entered only breaks ties.

// A rule's position, and how often it has been followed.
pub data Turn { step: Size, times: Size }

pub type Turns { pub readonly queue: List<Turn> }

pub fn Turns.new(rule_count: Size) -> Turns {
  claim result.are_of(rule_count) and result.are_within(0)

  Turns { queue: List.filled_by(rule_count, step => Turn { step, times: 0 }) }
}

// Notes that the rule at this place in the queue was followed, to make the state at `position`.
pub fn Turns.note(edit self, at: Size, position: ProofOnly<Int>) {
  proved require at < @queue.size and @are_within(position - 1) and position <= 1 << 56
  claim never panics
  claim @are_within(position)
  claim every count: Int {
    if (old self).are_of(count) { @are_of(count) }
  }

  var turn = @queue.remove(at)
  turn.times += 1
  @queue.insert(@queue.partition_point(other => other.times < turn.times), turn)
}

// Whether each of this many rules has a turn, and there are no others.
pub spec fn Turns.are_of(self, rule_count: Int) -> Bool {
  (every turn in @queue { turn.step < rule_count }) and every step in 0..rule_count {
    any turn in @queue { turn.step == step }
  }
}

// Whether no rule has been followed more than this many times.
pub spec fn Turns.are_within(self, most: Int) -> Bool {
  every turn in @queue { turn.times <= most }
}
