// Where a card is used. Every cardholder lives in the United States.

// A country abroad is known by two capital letters.
pub type Place = online | home | abroad(Text)

pub fn Place.label(self) -> Text {
  match self {
    :online => "Online"
    :home => "In person"
    :abroad("MX") => "Mexico"
    :abroad("PT") => "Portugal"
    :abroad("JP") => "Japan"
    :abroad(country) => country
  }
}

// Two purchases are at the same shop when both the name and the place match.
pub data Shop { name: Text, place: Place }
