// The card whose replay is open.
import ./results

// `card` is a position in the list of cases, and `step` is the purchase that the replay opened at.
pub data Opening { card: Size, step: Size }

pub var opening: Opening? = none

pub fn show_purchase(card: Size, step: Size) { @opening = Opening { card, step } }

pub fn show_theft(card: Size) { show_purchase(card, results.cases[card].turning_point(true)) }

pub fn show_decline(card: Size) {
  show_purchase(card, results.cases[card].turning_point(false))
}

pub fn close() { @opening = none }
