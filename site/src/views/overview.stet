// Both sides of the scale: a tile for each theft, and one for each good customer who was declined.
import icons { Icon }
import ../desk/open_card
import ../desk/results
import ../scoring/breakdown { Group, declined_truth, group_by_truth, theft_truth }
import ../scoring/totals { Totals }
import ./card_list { CardList }
import ./ledger { Ledger }
import ./numbers { dollars, share }
import ./review_load { ReviewLoad }

pub view Overview() {
  <div class="overview">
    <Thefts/>
    <TurnedAway/>
    <ReviewLoad/>
    <Ledger/>
  </div>
}

fn heading(group: Group) -> Str { group.truth.story()?.label else "From your file" }

view Thefts() {
  live groups = group_by_truth(results.cases, theft_truth)

  totals = results.totals

  <section class="panel thefts">
    <hgroup>
      <h2>"{totals.caught.with_commas()} of {totals.thefts.with_noun("theft")} caught"</h2>
      <p>"Caught means that a rule fired on the thief. Open a card to replay it."</p>
    </hgroup>
    <div class="money whole"><MoneySplit totals={totals}/></div>
    <ul class="legend">
      <li class="prevented">"{dollars(totals.prevented)} declined"</li>
      <li class="flagged">"{dollars(totals.flagged)} only reviewed"</li>
      <li class="missed">"{dollars(totals.missed)} missed"</li>
    </ul>
    <div>
      for group in @groups { <TheftGroup group={group}/> }
    </div>
  </section>
}

view TheftGroup(group: Group) {
  live totals = Totals.of(group.cards.map(card => results.cases[card]))

  <div class="group">
    <h3 data-tip={group.truth.story()?.blurb}>{heading(group)}</h3>
    <small>
      "{@totals.caught.with_commas()} of {@totals.thefts.with_commas()} caught, {dollars(@totals.missed)} missed"
    </small>
    <div class="tiles">
      <CardList cards={group.cards}>
        view item(card) {
          theft = Totals.of(results.cases[card..card + 1])
          summary = "{results.cases[card].holder}: {dollars(theft.prevented)} of {dollars(theft.fraud())} prevented"
          <button
            class="plain tile money"
            on.click={open_card.show_theft(card)}
            aria-label={summary}
            data-tip={summary}
          >
            <MoneySplit totals={theft}/>
          </button>
        }
      </CardList>
    </div>
  </div>
}

view MoneySplit(totals: Totals) {
  <span class="prevented" style.width="{share(totals.prevented, totals.fraud())}%"></span>
  <span class="flagged" style.width="{share(totals.flagged, totals.fraud())}%"></span>
  <span class="missed" style.width="{share(totals.missed, totals.fraud())}%"></span>
}

view TurnedAway() {
  live groups = group_by_truth(results.cases, declined_truth).sorted_by(group => -group.cards.size)

  <section class="panel turned-away">
    <hgroup>
      <h2>
        "{results.totals.customers_declined.with_noun("good customer", "good customers")} declined"
      </h2>
      if @groups.any(group => group.truth is :told(_)) {
        <p>"Here's what they were really doing."</p>
      }
    </hgroup>
    if @groups.is_empty() { <p class="empty">"Every honest purchase went through."</p> }
    <div class="crowd">
      for group in @groups { <CustomerGroup group={group}/> }
    </div>
  </section>
}

view CustomerGroup(group: Group) {
  <div class="group">
    <h3>{heading(group)}</h3>
    <small>{group.cards.size.with_noun("person", "people")}</small>
    if group.truth is :told(story) { <p>{story.blurb}</p> }
    <div class="tiles">
      <CardList cards={group.cards}>
        view item(card) {
          summary = "{results.cases[card].holder} was declined"
          <button
            class="plain person honest"
            on.click={open_card.show_decline(card)}
            aria-label={summary}
            data-tip={summary}
          >
            <Icon name={icons.user_round}/>
          </button>
        }
      </CardList>
    </div>
  </div>
}
