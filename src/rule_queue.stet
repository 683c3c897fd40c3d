// The order in which a dive tries the rules: those that it has followed least come first.
//
// So it takes a job all the way along a line before it lets another in, and soon gets back to a
// state like the one it began in. The order in which the rules were entered only breaks ties.

// A rule's position, and how often it has been followed.
pub data Entry { step: Size, times: Size }

pub type RuleQueue { pub readonly entries: List<Entry> }

pub fn RuleQueue.new(rule_count: Size) -> RuleQueue {
  claim result.has_rules(rule_count) and result.has_followed_at_most(0)

  RuleQueue { entries: List.filled_by(rule_count, step => Entry { step, times: 0 }) }
}

// Notes that the rule at this place in the queue was followed, to make the state at `position`.
// Each time makes a state, so a count never passes that position, and can't overflow.
pub fn RuleQueue.note_followed(edit self, at: Size, position: ProofOnly<Size>) {
  proved require at < @entries.size and @has_followed_at_most(position - 1)
  claim never panics
  claim @has_followed_at_most(position)
  claim every count: Int {
    if (old self).has_rules(count) { @has_rules(count) }
  }

  var entry = @entries.remove(at)
  entry.times += 1
  @entries.insert(@entries.partition_point(other => other.times < entry.times), entry)
}

// Whether each of this many rules has an entry, and there are no others.
pub spec fn RuleQueue.has_rules(self, rule_count: Int) -> Bool {
  (every entry in @entries { entry.step < rule_count }) and every step in 0..rule_count {
    any entry in @entries { entry.step == step }
  }
}

// Whether no rule has been followed more than this many times.
pub spec fn RuleQueue.has_followed_at_most(self, most: Int) -> Bool {
  every entry in @entries { entry.times <= most }
}
