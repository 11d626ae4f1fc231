// Asks which trade to merge a duplicate into, and then whether they're sure.
import calls { Seen }
import widgets/dialog
import widgets/toasts
import ../../src/merging
import ../../src/trades { Trade }

pub view MergeDialog(duplicate: Trade, all_trades: List<Trade>, on.close) {
  var is_asking = false

  fn merge_into(kept_id: Text) {
    plan = await Server.merging.plan(duplicate.id, kept_id)
    (from, into) = (plan.duplicate.name, plan.kept.name)
    @is_asking = true
    is_sure = await dialog.confirm(
      "Merge {from} into {into}?",
      detail: "{plan.moving.with_noun("business", "businesses")} will move to {into}, and nobody will be able to choose {from}. This can't be undone.",
      accept: "Yes, merge",
      is_destructive: true,
    )

    @is_asking = false
    if is_sure {
      // allow(unchecked-edit): no refresh changes this plan, so it's just what the question said
      await Server.merging.merge(Seen.of(plan))
      toasts.show("{from} has been merged into {into}.", kind: :success)
    }

    await on.close()
  }

  <dialog.Dialog
    aria-label="Merge {duplicate.name}"
    class.covered={@is_asking}
    on.close={on.close()}
  >
    <form key={duplicate.id} on.submit={await merge_into(form)}>
      <h2>"Merge {duplicate.name} into…"</h2>
      <div>
        <label>
          "Trade to keep"
          <select name="kept_id" required>
            <option value="">"Choose one…"</option>
            for trade in all_trades if trade.id != duplicate.id {
              <option value={trade.id}>{trade.name}</option>
            }
          </select>
        </label>
      </div>
      <footer>
        <button class="primary">"Continue"</button>
        <button type="button" class="ghost" on.click={on.close()}>"Cancel"</button>
      </footer>
    </form>
  </dialog.Dialog>
}
