// The analyst's estimates, which price the results and never change a decision.
import storage
import ../scoring/balance { Balance, Estimates, Score }

live saved = storage.slot("estimates", Estimates {})

pub live estimates = @saved.value
pub live is_unreadable = @saved.is_unreadable

// The change is made to the newest saved estimates, which another tab may have set.
pub fn change_estimates(change: pure fn(edit Estimates)) { @saved.change(change) }

pub fn net_benefit(score: Score) -> Int { Balance.of(score, @estimates).net() }
