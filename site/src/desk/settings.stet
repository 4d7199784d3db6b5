// The analyst's estimates, which price the results and never change a decision.
import storage
import ../scoring/balance { Balance, Estimates }
import ../scoring/totals { Totals }

live saved = storage.slot("estimates", Estimates {})

pub live estimates = @saved.value

pub fn set_estimates(changed: Estimates) { @saved.set(changed) }

pub fn net_benefit(totals: Totals) -> Int { Balance.of(totals, @estimates).net() }
