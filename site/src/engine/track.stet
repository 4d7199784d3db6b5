// A clause that stays true asks whether each earlier attempt met it. To measure them all again for
// every purchase would take minutes on a busy card, so a replay keeps track of the answers.
import ./clause { Clause }
import ./purchase { Attempt, Purchase }
import ./rule { Rule }

// `was_met` has an answer for each attempt so far, and then for the purchase that's being decided.
pub data Track { clause: Clause, was_met: List<Bool> = [] }

pub fn tracks_for(rules: [Rule]) -> List<Track> {
  clauses = rules.filter(rule => rule.is_on).flat_map(rule => rule.clauses)
  clauses.filter(clause => clause.memory is not none).map(clause => Track { clause })
}

fn Track.holds(self, past: [Attempt], current: Purchase) -> Bool {
  if @was_met[past.size] { return true }
  memory = @clause.memory else return false
  for i in reverse 0..past.size {
    if @was_met[i] and memory.covers(past[i].purchase.at, current.at) { return true }
  }

  false
}

fn holds(clause: Clause, tracks: [Track], past: [Attempt], current: Purchase) -> Bool {
  if clause.memory is not none and tracks.first_where(it => it.clause == clause) is some(track) {
    track.holds(past, current)
  } else {
    clause.holds(past, current)
  }
}

pub fn fires(rule: Rule, tracks: [Track], past: [Attempt], current: Purchase) -> Bool {
  rule.is_on
    and not rule.clauses.is_empty()
    and rule.clauses.all(clause => holds(clause, tracks, past, current))
}
