// One trade's offers, with the comparison between its two kinds, and the buttons that decide.
import calls
import icons { Icon }
import widgets/dialog
import ../../src/contest { Bid, Contest }
import ../../src/decisions
import ./advice
import ./badges { OpeningBadge }
import ./bars { Bars }
import ./bid_table { BidTable, Choice }
import ./words { dollars }

// `is_upcoming` says whether the event can still be changed.
pub view ContestCard(contest: Contest, is_upcoming: Bool) {
  live compared = contest.comparison
  live decision = calls.deciding_on(contest.version)

  action decide(choice: Choice) {
    skip if running

    match choice {
      :accept(bid, kind, amount) => {
        detail = advice.consequence(contest, kind, amount)
        question = advice.question(contest, bid, kind, amount)
        if not await dialog.confirm(question, detail: detail, accept: "Yes, accept") { return }
        await Server.decisions.accept(@decision.seen, bid.business_id, kind)
      }
      :accept_all_ordinary => {
        detail = advice.consequence(contest, :ordinary, @compared.ordinary_total)
        question = "Accept every ordinary offer in {contest.trade}?"
        if not await dialog.confirm(question, detail: detail, accept: "Yes, accept") { return }
        await Server.decisions.accept_all_ordinary(@decision.seen)
      }
      :set_declined(bid, is_declined) => {
        await Server.decisions.set_declined(@decision.seen, bid.business_id, is_declined)
      }
      :release(bid) => {
        detail = "It stops being a sponsor, and its offer goes back to waiting."
        if not await dialog.confirm("Release {bid.name}?", detail: detail, accept: "Yes, release") {
          return
        }

        await Server.decisions.release(@decision.seen, bid.business_id)
      }
    }
  }

  <article class="card contest" aria-label={contest.trade}>
    <div class="stack">
      <div class="row"><h2>{contest.trade}</h2><OpeningBadge opening={contest.opening}/></div>
      <Bars
        exclusive_label="Best exclusive"
        exclusive={@compared.best_exclusive}
        ordinary_label="All ordinary"
        ordinary={@compared.ordinary_total}
        scale={max(@compared.best_exclusive, @compared.ordinary_total)}
      />
      <p class="advice {@compared.recommended.name}">{advice.recommendation(contest)}</p>
      if is_upcoming {
        <FollowAdvice contest={contest} on.choose={decide(value)}/>
      }
    </div>
    <BidTable contest={contest} is_upcoming={is_upcoming} on.choose={decide(value)}/>
  </article>
}

// The one button that does what's recommended, if any of that is left to do.
view FollowAdvice(contest: Contest, on.choose: Choice) {
  if contest.comparison.recommended is :ordinary {
    waiting = contest.bids.filter(bid => bid.acceptable.has(:ordinary))
    if waiting.is_empty() { return }
    total = waiting.sum(bid => Int(bid.terms.ordinary else 0))
    <button class="primary" on.click={on.choose(:accept_all_ordinary)}>
      <Icon name={icons.users}/>
      "Accept {waiting.size.with_noun("ordinary offer", "ordinary offers")} for {dollars(total)}"
    </button>
  } else if contest.opening is :shared {
    <p class="muted">"To take it, you'd have to release this trade's sponsors first."</p>
  } else {
    best = contest.comparison.best_exclusive
    winner = contest.bids.first_where(
      bid => bid.business_id == contest.put_forward and bid.acceptable.has(:exclusive)
    ) else return
    <button class="primary" on.click={on.choose(:accept(winner, :exclusive, best))}>
      <Icon name={icons.crown}/>
      "Make {winner.name} the only one"
    </button>
  }
}
