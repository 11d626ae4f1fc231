// One trade's offers, with the comparison between its two kinds.
import ../../src/contest { Contest }
import ./bars { Bars }
import ./bid_table { BidTable }
import ./words { dollars }

pub view ContestCard(contest: Contest) {
  live compared = contest.comparison

  <article class="card contest" aria-label={contest.trade}>
    <div class="stack">
      <div class="row"><h2>{contest.trade}</h2></div>
      <Bars
        exclusive_label="Best exclusive"
        exclusive={@compared.best_exclusive}
        ordinary_label="All ordinary"
        ordinary={@compared.ordinary_total}
        scale={max(@compared.best_exclusive, @compared.ordinary_total)}
      />
      <p class="advice">{advice(contest)}</p>
    </div>
    <BidTable contest={contest}/>
  </article>
}

fn advice(contest: Contest) -> Text {
  compared = contest.comparison
  gap = dollars((compared.best_exclusive - compared.ordinary_total).abs())
  if compared.recommended is :exclusive {
    "Recommended: the exclusive offer, which raises {gap} more."
  } else if compared.best_exclusive == 0 {
    "Recommended: ordinary sponsors. Nobody has asked to be the only one."
  } else if compared.best_exclusive == compared.ordinary_total {
    "Recommended: ordinary sponsors, since it's a tie."
  } else {
    "Recommended: ordinary sponsors, who raise {gap} more."
  }
}
