// One trade's offers, with the comparison between its two kinds, and the buttons that decide.
import calls
import icons { Icon }
import widgets/dialog
import ../../src/contest { Bid, Contest }
import ../../src/decisions
import ../../src/money { Summary }
import ../../src/offer { Reason }
import ./advice
import ./badges { OpeningBadge, reason_text }
import ./bars { Bars }
import ./bid_table { BidTable, Choice }
import ./words { dollars, refund_warning }

// `disabled_ids` are the businesses whose accounts are disabled. `summaries` are the event's
// statements. `is_upcoming` says whether the event can still be changed.
pub view ContestCard(
  contest: Contest,
  disabled_ids: List<Text>,
  summaries: List<Summary>,
  is_upcoming: Bool,
) {
  live compared = contest.comparison
  live decision = calls.deciding_on(contest.version)
  var declining: Bid? = none  // The offer that they're being asked a reason for.

  // While this runs, the card's buttons show that they're unavailable. They use `aria-disabled`,
  // since `disabled` would take the keyboard's focus from the one that was pressed.
  action decide(choice: Choice) {
    skip if running

    match choice {
      :accept(bid, kind, amount) => {
        detail = advice.consequence(contest, kind, amount)
        question = advice.question(contest, bid, kind, amount)
        if not await dialog.confirm(question, detail: detail, accept: "Yes, accept") { return }
        await Server.decisions.accept(@decision.seen, bid.business_id, kind)
      }
      :accept_all_ordinary => {
        detail = advice.consequence(contest, :ordinary, @compared.ordinary_total)
        question = "Accept every ordinary offer in {contest.trade}?"
        if not await dialog.confirm(question, detail: detail, accept: "Yes, accept") { return }
        await Server.decisions.accept_all_ordinary(@decision.seen)
      }
      :decline(bid, none) => @declining = bid
      :decline(bid, some(reason)) => {
        @declining = none
        await Server.decisions.decline(@decision.seen, bid.business_id, reason)
      }
      :reconsider(bid) => await Server.decisions.reconsider(@decision.seen, bid.business_id)
      :release(bid) => {
        held = summaries.first_where(it => it.business_id == bid.business_id)?.statement.held else 0
        detail =
          "It stops being a sponsor, and its offer goes back to waiting.{refund_warning(held)}"
        if not await dialog.confirm("Release {bid.name}?", detail: detail, accept: "Yes, release") {
          return
        }

        await Server.decisions.release(@decision.seen, bid.business_id)
      }
    }
  }

  <article class="card contest" aria-label={contest.trade}>
    <div class="stack">
      <div class="row"><h2>{contest.trade}</h2><OpeningBadge opening={contest.opening}/></div>
      <Bars
        exclusive_label="Best exclusive"
        exclusive={@compared.best_exclusive}
        ordinary_label="All ordinary"
        ordinary={@compared.ordinary_total}
        scale={max(@compared.best_exclusive, @compared.ordinary_total)}
      />
      <p class="advice {@compared.recommended.name}">{advice.recommendation(contest)}</p>
      if is_upcoming {
        <FollowAdvice contest={contest} is_busy={decide.running} on.choose={decide(value)}/>
      }
    </div>
    <BidTable
      contest={contest}
      disabled_ids={disabled_ids}
      is_upcoming={is_upcoming}
      is_busy={decide.running}
      on.choose={decide(value)}
    />
  </article>
  if @declining is some(bid) {
    <DeclineDialog bid={bid} on.answer={decide(:decline(bid, value))} on.close={@declining = none}/>
  }
}

view DeclineDialog(bid: Bid, on.answer: Reason, on.close) {
  <dialog.Dialog aria-label="Why decline {bid.name}?" on.close={on.close()}>
    <div class="stack">
      <h2>"Why decline {bid.name}?"</h2>
      <p class="muted">
        "The recommendation leaves it out either way. The business is never told why."
      </p>
      <ul class="list reasons">
        for reason in Reason.all {
          <li>
            <button on.click={on.answer(reason)}>{reason_text(reason)}</button>
            <p>{meaning_of(reason)}</p>
          </li>
        }
      </ul>
      <div><button class="ghost" autofocus on.click={on.close()}>"Cancel"</button></div>
    </div>
  </dialog.Dialog>
}

table meaning_of(reason: Reason) -> Str {
  :not_this_time => "A real offer that we're passing over. It still counts as passed up in the report."
  :not_suitable  => "A prank, or a business that we wouldn't take. It doesn't count as passed up."
}

// The one button that does what's recommended, if any of that is left to do.
view FollowAdvice(contest: Contest, is_busy: Bool, on.choose: Choice) {
  if advice.obstacle(contest) is some(words) {
    <p class="muted">{words}</p>
  } else if contest.comparison.recommended is :ordinary {
    waiting = contest.bids.filter(bid => bid.acceptable.has(:ordinary))
    if waiting.is_empty() { return }
    total = waiting.sum(bid => Int(bid.terms.ordinary else 0))
    <button class="primary" aria-disabled={is_busy} on.click={on.choose(:accept_all_ordinary)}>
      <Icon name={icons.users}/>
      "Accept {waiting.size.with_noun("ordinary offer", "ordinary offers")} for {dollars(total)}"
    </button>
  } else {
    best = contest.comparison.best_exclusive
    winner = contest.bids.first_where(
      bid => bid.business_id == contest.put_forward and bid.acceptable.has(:exclusive)
    ) else return
    <button
      class="primary"
      aria-disabled={is_busy}
      on.click={on.choose(:accept(winner, :exclusive, best))}
    >
      <Icon name={icons.crown}/>
      "Make {winner.name} the only one"
    </button>
  }
}
