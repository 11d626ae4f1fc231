// The forms that make an offer and revise one.
import editing { Draft }
import icons { Icon }
import widgets/toasts
import ../../src/offers
import ../../src/sponsorship { Opening }
import ../../src/terms { Terms }
import ./layout { Field }

pub view NewOfferForm(event_id: Text, opening: Opening) {
  var draft = Draft<Terms>.blank()

  <form
    edits={edit @draft}
    key={event_id}
    on.submit={
      await Server.offers.make(event_id, form)
      toasts.show("Thank you. Your offer has been sent.", kind: :success)
    }
  >
    <OfferFields terms={edit @draft} has_exclusive={opening is :open}/>
    <footer><button class="primary">"Send offer"</button></footer>
  </form>
}

pub view ReviseOfferForm(event_id: Text, saved: Terms, opening: Opening, on.close) {
  var draft = Draft.of(saved)

  <form
    edits={edit @draft}
    key={event_id}
    on.submit={
      await Server.offers.revise(event_id, form)
      on.close()
    }
  >
    <OfferFields
      terms={edit @draft}
      has_exclusive={opening is :open or saved.exclusive is not none}
    />
    <footer>
      <button class="primary">"Save offer"</button>
      <button type="button" class="ghost" on.click={on.close()}>"Cancel"</button>
    </footer>
  </form>
}

view OfferFields(edit terms: Draft<Terms>, has_exclusive: Bool) {
  if has_exclusive {
    <p>"Offer either amount, or both, in dollars. At most one will be accepted."</p>
  }
  <div class="pair">
    <div class="option ordinary">
      <Field
        label="Ordinary amount"
        inputmode="numeric"
        placeholder="$"
        value={edit @terms.ordinary}
      />
      <small>"To be a sponsor, perhaps alongside others from your trade."</small>
    </div>
    <div class="option exclusive">
      // If the trade gets a sponsor while they're typing, they still need the field to clear it.
      if has_exclusive or not @terms.exclusive.text().is_empty() {
        <Field
          label="Exclusive amount"
          inputmode="numeric"
          placeholder="$"
          value={edit @terms.exclusive}
        />
        <small>"A larger amount, to be the only sponsor from your trade."</small>
      } else {
        <small>"Your trade already has a sponsor, so nobody can be its only one."</small>
      }
    </div>
  </div>
  <div>
    <label>
      "A note to the fundraisers (optional)" <textarea value={edit @terms.note}></textarea>
    </label>
  </div>
  <p class="muted with-icon"><Icon name={icons.lock}/>"Other businesses never see your amounts."</p>
}
