// What the page says about typed text. It has to warn when that wasn't saved, and only then, since
// whoever is warned will enter it again.
import test_server
import test_tabs { BrowserTab, css }
import server/scenarios { becomes_true, wait }
import ./helpers {
  accepting, badges, business_id_of, fair_with_rye_as, joined, open_statement, pay, registered,
  signed_in, warnings,
}
import ./main { play }

// Every form but those for accounts.
type Form =
  | payment
  | overpayment
  | refund
  | new_event
  | edited_event
  | new_offer
  | revised_offer
  | registration
  | correction
  | new_trade
  | renamed_trade
  | merge

// A form that only needs `button` pressed. `proof_of_saving` is then on the screen.
data Filled { tab: BrowserTab, button: Text, proof_of_saving: Text }

fn Filled.new(form: Form) -> Filled {
  (admin, (fair, _)) = (signed_in("admin"), fair_with_rye_as(:ordinary))
  statement_path = "/events/{fair}/statements/{business_id_of(admin, "Rye")}"
  match form {
    :payment => {
      tab = admin.open_tab(statement_path)
      tab.click("Record a payment")
      tab.type("Amount", "100")
      Filled { tab, button: "Save payment", proof_of_saving: "Owes $200" }
    }
    :overpayment => {
      tab = admin.open_tab(statement_path)
      tab.click("Record a payment")
      tab.type("Amount", "350")
      tab.click("Save payment")
      Filled { tab, button: "Yes, record it", proof_of_saving: "To refund $50" }
    }
    :refund => {
      pay(admin, fair, "Rye", 350, is_confirmed: true)
      tab = admin.open_tab(statement_path)
      tab.click("Record a refund")
      tab.type("Amount", "50")
      Filled { tab, button: "Save refund", proof_of_saving: "Settled" }
    }
    :new_event => {
      tab = admin.open_tab("/new-event")
      tab.type("Title", "Gala")
      tab.type("Date", "2027-04-01")
      tab.type("Place", "Pier")
      Filled { tab, button: "Post event", proof_of_saving: "April 1, 2027 · Pier" }
    }
    :edited_event => {
      tab = admin.open_tab("/events/{fair}/edit")
      tab.type("Place", "Pier")
      Filled { tab, button: "Save changes", proof_of_saving: "March 3, 2027 · Pier" }
    }
    :new_offer => {
      tab = registered("Sue", "Law").open_tab("/events/{fair}")
      tab.type("Ordinary amount", "90")
      Filled { tab, button: "Send offer", proof_of_saving: "$90" }
    }
    :revised_offer => {
      tab = signed_in("Bun").open_tab("/events/{fair}")
      tab.click("Change offer")
      tab.type("Ordinary amount", "90")
      Filled { tab, button: "Save offer", proof_of_saving: "$90" }
    }
    :registration => {
      tab = joined("sue").open_tab("/")
      tab.type("Business name", "Sue and Sons")
      tab.type("Trade", "Law")
      Filled { tab, button: "Register", proof_of_saving: "Sue and Sons" }
    }
    :correction => {
      tab = admin.open_tab("/businesses")
      tab.click("Correct Bun")
      tab.type("Business name", "Bun Voyage")
      Filled { tab, button: "Save", proof_of_saving: "Bun Voyage" }
    }
    :new_trade => {
      tab = admin.open_tab("/businesses/trades")
      tab.type("New trade", "Antiques")
      Filled { tab, button: "Add trade", proof_of_saving: "Antiques" }
    }
    :renamed_trade => {
      tab = admin.open_tab("/businesses/trades")
      tab.click("Rename Auto repair")
      tab.type("Trade's name", "Autos")
      Filled { tab, button: "Save", proof_of_saving: "Autos" }
    }
    :merge => {
      tab = admin.open_tab("/businesses/trades")
      tab.click("Merge Banking into…")
      tab.type("Trade to keep", "Accounting")
      tab.click("Continue")
      Filled { tab, button: "Yes, merge", proof_of_saving: "has been merged into Accounting" }
    }
  }
}

test "no form warns once it's saved, even after lost replies" with scenarios, test_tabs {
  set_time_limit(5m)
  (form, is_lossy) = (each(Form.all), each(false, true))
  play(() => {
    Filled { tab, button, proof_of_saving } = Filled(form)
    expect not tab.has_text(css("body"), proof_of_saving)
    if is_lossy { tab.set_network(:lost_reply(2)) }
    tab.click(button)
    expect becomes_true(30s, () => tab.has_text(css("body"), proof_of_saving))
    wait(1s)
    expect warnings(tab) == []
  })
}

test "every form warns if its save doesn't get through" with scenarios, test_tabs {
  set_time_limit(5m)
  form = each(Form.all)
  play(() => {
    Filled { tab, button, .. } = Filled(form)
    tab.set_network(:offline)
    tab.click(button)
    wait(1m)
    expect warnings(tab) == ["The server can't be reached. Please try again."]
  })
}

test "an entry whose fate is unknown says so, and isn't saved twice by another press"
    with scenarios, test_tabs {
  set_time_limit(3m)
  form = each(Form.payment, Form.overpayment, Form.refund)
  play(() => {
    Filled { tab, button, proof_of_saving } = Filled(form)
    tab.set_network(:lost_reply(test_server.every_time))
    tab.click(button)
    wait(1m)
    expect warnings(tab) == ["This may or may not have been saved. Please check."]
    tab.set_network(:ok)
    tab.click(css("form .primary"))
    if tab.is_visible("Yes, record it") { tab.click("Yes, record it") }
    wait(5s)
    expect badges(tab) == [proof_of_saving]
  })
}

test "a payment that's saved after a refusal gives no warning, and a refused one has no question"
    with scenarios, test_tabs {
  set_time_limit(3m)
  is_outdated = each(false, true)
  play(() => {
    (admin, (fair, _)) = (signed_in("admin"), fair_with_rye_as(:ordinary))
    tab = open_statement(admin, fair, "Rye")
    tab.click("Record a payment")
    tab.type("Amount", "350")
    if is_outdated { pay(admin, fair, "Rye", 100) } else { tab.type("Date", "2027-03-02") }
    wait(5s)
    tab.click("Save payment")
    expect tab.has_text(css("form"), if is_outdated { "changed" } else { "later than today" })

    tab.type("Date", "2027-03-01")
    tab.click("Save payment")
    excess = if is_outdated { "$150" } else { "$50" }
    expect tab.is_visible("That's {excess} more than it owes.")
    tab.click("Yes, record it")
    expect badges(tab) == ["To refund {excess}"] and warnings(tab) == []
  })
}

// `heading` is that of the screen where it ends.
table SearchEnding | heading: Str {
  click            | "Bun's statement"
  enter            | "Bun's statement"
  link             | "Money"
  none_left        | "Fair"
}

test "a search for a business is never taken for unsaved text" with scenarios, test_tabs {
  set_time_limit(3m)
  ending = each(SearchEnding.all)
  play(() => {
    (admin, (fair, _)) = (signed_in("admin"), fair_with_rye_as(:ordinary))
    tab = admin.open_tab("/events/{fair}")
    tab.type("Record a payment from another business", "bu")
    match ending {
      :click => tab.click(css("[role=option]", text: "Bun"))
      :enter => for key in ["arrowdown", "enter"] { tab.press(key) }
      :link => tab.click("Money")
      :none_left => admin.send(accepting(admin, fair, "Bun", :ordinary))
    }

    wait(5s)
    expect tab.texts(css("h1")) == [ending.heading]
    expect warnings(tab) == []
  })
}
