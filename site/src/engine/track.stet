// A clause that stays true asks whether each earlier attempt met it. To measure them all again for
// every purchase would take minutes on a busy card, so a replay keeps track of the answers.
import ./clause { Clause, is_true }
import ./purchase { Attempt, Purchase }

// `was_met` has an answer for each attempt so far, and then for the purchase that's being decided.
pub data Track { clause: Clause, was_met: List<Bool> = [] }

pub spec fn is_right(track: Track, past: [Attempt], current: Purchase) -> Bool {
  track.was_met.size == past.size + 1
    and track.was_met[past.size] == track.clause.is_met(past, current)
    and every i in 0..past.size {
      track.was_met[i] == track.clause.is_met(past[..i], past[i].purchase)
    }
}

fn Track.holds(self, past: [Attempt], current: Purchase) -> Bool {
  proved require is_right(self, past, current)
  claim result == is_true(@clause, past, current)

  if @was_met[past.size] { return true }
  memory = @clause.memory else return false
  for i in reverse 0..past.size {
    if @was_met[i] and memory.covers(past[i].purchase.at, current.at) { return true }
  }

  false
}

// A clause that has no track is measured afresh.
pub fn holds(clause: Clause, tracks: [Track], past: [Attempt], current: Purchase) -> Bool {
  proved require every track in tracks { is_right(track, past, current) }
  claim result == is_true(clause, past, current)
  claim if tracks.is_empty() { clause.holds(past, current) returns _ }

  if clause.memory is not none and tracks.first_where(it => it.clause == clause) is some(track) {
    track.holds(past, current)
  } else {
    clause.holds(past, current)
  }
}
