// What a new account fills in before it can make offers.
import ../../src/profile
import ../../src/trades
import ./layout { Field }

pub view RegistrationForm() {
  live all_trades = Server.trades.list()

  <form class="card short" on.submit={await Server.profile.register(form)}>
    <h2>"Tell us about your business"</h2>
    <Field label="Business name" name="name" required autocomplete="organization"/>
    <div>
      <label>
        "Trade"
        <select name="trade_id" required>
          <option value="">"Choose one…"</option>
          for trade in @all_trades else [] { <option value={trade.id}>{trade.name}</option> }
        </select>
      </label>
    </div>
    <p class="muted">
      "Your trade decides who your rivals are, so only a fundraiser can change it later. If it isn't listed, ask one to add it."
    </p>
    <footer><button class="primary">"Register"</button></footer>
  </form>
}
