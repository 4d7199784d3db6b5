// A clause that has a memory asks whether each earlier attempt met it. To measure them all again
// for every purchase would take minutes on a busy card, so a replay keeps track of the answers.
import ./clause { Clause, should_hold }
import ./purchase { Attempt, Purchase }

// `was_met` has an answer for each attempt so far, and then for the purchase that's being decided.
pub data Track { clause: Clause, was_met: List<Bool> = [] }

pub spec fn is_up_to_date(track: Track, past: [Attempt], current: Purchase) -> Bool {
  track.was_met.size == past.size + 1
    and track.was_met[past.size] == track.clause.is_met(past, current)
    and every i in 0..past.size {
      track.was_met[i] == track.clause.is_met(past[..i], past[i].purchase)
    }
}

// Whether the clause was met just now, or within its memory.
fn Track.was_met_lately(self, past: [Attempt], current: Purchase) -> Bool {
  proved require is_up_to_date(self, past, current)
  claim result == should_hold(@clause, past, current)

  if @was_met[past.size] { return true }
  memory = @clause.memory else return false
  for i in reverse 0..past.size {
    if @was_met[i] and memory.covers(past[i].purchase.at, current.at) { return true }
  }

  false
}

// Gives the same answer as Clause.holds, and only calls that for a clause that has no track.
pub fn holds_by_tracks(
  clause: Clause,
  tracks: [Track],
  past: [Attempt],
  current: Purchase,
) -> Bool {
  proved require every track in tracks { is_up_to_date(track, past, current) }
  claim result == should_hold(clause, past, current)

  // Rule.fires passes this on, and says why.
  claim if tracks.is_empty() { clause.holds(past, current) returns _ }

  if clause.memory is not none and tracks.first_where(it => it.clause == clause) is some(track) {
    track.was_met_lately(past, current)
  } else {
    clause.holds(past, current)
  }
}
