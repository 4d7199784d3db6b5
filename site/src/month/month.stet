// Makes up a month of labeled purchases. The same number always gives the same month.
import random
import ../scoring/card { Card, Story }
import ./diary { Diary }
import ./stories { tell }

const first_names: List<Text> = [
  "Ada", "Amir", "Bea", "Carlos", "Dana", "Eli", "Farah", "Gus", "Hana", "Ivan", "Jade", "Kofi",
  "Lena", "Marco", "Nia", "Omar", "Priya", "Quinn", "Rosa", "Sam", "Tomas", "Uma", "Wen", "Yuki",
  "Zoe",
]

const last_names: List<Text> = [
  "Abara", "Bell", "Chen", "Duarte", "Egan", "Fischer", "Garcia", "Haddad", "Ito", "Jensen", "Kaur",
  "Lopez", "Moreau", "Novak", "Okafor", "Park", "Reyes", "Singh", "Tran", "Ullman", "Vega", "Walsh",
  "Young", "Zhang",
]

// How many cards each kind of thief robs. Real fraud is far rarer, but then a month would have too
// little of it to learn from.
const thieves: List<(Story, Size)> = [
  (:card_testing, 18), (:stolen_wallet, 9), (:cloned_card, 8), (:takeover, 8), (:slow_drip, 7),
]

// The chance that a cardholder does each of these. A vacation is last, since it cancels whatever
// they would have done at home.
const habits: List<(Story, F64)> = [
  (:everyday, 1.0), (:errands, 0.16), (:new_phone, 0.06), (:shopping_day, 0.12), (:splurge, 0.12),
  (:presents, 0.1), (:vacation, 0.08),
]

pub fn make_month(number: Int) -> List<Card> {
  holders = last_names.flat_map(last => first_names.map(first => "{first} {last}"))
  var thefts: List<Story?> = thieves.flat_map(((story, count)) => List.filled(count, some(story)))
  thefts.grow_by(holders.size - thefts.size, none)

  var rng = random.new(number)
  rng.shuffle(edit thefts)
  List.filled_by(holders.size, i => make_card(random.stream(number, i), holders[i], thefts[i]))
}

fn make_card(take rng: random.Rng, holder: Str, theft: Story?) -> Card {
  var diary = Diary { rng }
  for (story, chance) in habits {
    // The thieves' stories suppose that the owner is at home.
    if story == :vacation and theft is not none { continue }
    if diary.rng.chance(chance) { tell(edit diary, story) }
  }

  if theft is some(story) { tell(edit diary, story) }
  Card(holder, diary.history)
}
