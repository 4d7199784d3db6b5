// An alias is what a card number is called, such as ****1234. It has stars, then the number's
// ending, and then letters if an earlier number ends alike, as in ****1234 (B).
import ../letters { letter, position_of }

const stars = "****"
pub const ending_size = 4

// `rank` counts the earlier numbers that end alike. It's written in letters, since more digits
// could be taken for part of the number.
pub fn alias_for(ending: Str, rank: Size) -> Text {
  claim result.bytes.starts_with("****") and appears_at(result.bytes, ending.bytes, 4)
  claim result.bytes.count(it => '0' <= it <= '9') == ending.bytes.count(it => '0' <= it <= '9')

  // Both parts can be read back, so no two aliases are alike.
  claim if ending.size == 4 {
    ending_in(result) == ending.bytes and rank_in(result) == rank
  }

  if rank == 0 { "{stars}{ending}" } else { "{stars}{ending} ({letter(rank)})" }
}

// What a name has in the place of an alias's ending, if it begins as an alias does.
pub fn ending_in(name: Str) -> List<u8>? {
  claim (result is not none) == (name.size >= 8 and name.bytes[..4] == "****".bytes)
  claim if result is some(ending) { ending == name.bytes[4..8] }

  rest = try name.bytes.strip_prefix(stars)
  if rest.size < ending_size { none } else { rest[..ending_size] }
}

pub spec fn rank_in(alias: Text) -> Int {
  (start, end) = ("****1234 (".size, alias.size - ")".size)
  if start < end { position_of(alias.bytes[start..end]) } else { 0 }
}

expect alias_for("1234", 0) == "****1234" and alias_for("1234", 1) == "****1234 (B)"
