// A business's own statement for one event.
import ../../src/board { OwnStatement }
import ./statement_parts { BalanceBadge, Figures, TransferLabel }

// The children are its heading.
pub view StatementCard(own: OwnStatement, children: view()) {
  <article class="card stack statement">
    <div class="row spread">children()<BalanceBadge statement={own.statement}/></div>
    <Figures statement={own.statement}/>
    if not own.transfers.is_empty() {
      <ul class="list entries">
        for place, transfer in own.transfers key place {
          <li><TransferLabel transfer={transfer}/></li>
        }
      </ul>
    }
  </article>
}
