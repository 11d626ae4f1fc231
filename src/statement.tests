// Keeps a statement through the page. unseen.tests has what happens if it changes meanwhile.
import test_tabs { BrowserTab, css }
import server/scenarios { TestClient, becomes_true, wait }
import ./helpers {
  badges, begin_entry, cancel_event, fair_with_rye_as, invited, open_statement, pay, save_entry,
  sheet_of, signed_in, until_after_the_event, warnings,
}
import ./main { play }

test "a fundraiser records payments and a refund, and voids one" with scenarios, test_tabs {
  set_time_limit(2m)
  play(() => {
    (fair, _) = fair_with_rye_as(:ordinary)
    tab = open_statement(invited("fay", :fundraiser).0, fair, "Rye")
    expect badges(tab) == ["Owes $300"] and tab.is_visible("Nothing has been recorded.")
    expect not tab.is_visible("Record a refund") and not tab.is_visible("Close statement")
    save_entry(tab, "payment", "0")
    expect tab.is_visible("Enter whole dollars, from 1 to 100,000,000.")
    tab.type("Amount", "200")
    tab.type("Date", "2027-03-02")
    tab.type("A note for fundraisers (optional)", "check 1042")
    tab.click("Save payment")
    expect tab.is_visible("The date can't be later than today.")
    tab.type("Date", "2027-02-26")
    tab.click("Save payment")

    save_entry(tab, "payment", "250")
    expect tab.is_visible("That's $150 more than it owes.")
    tab.press("escape")
    expect badges(tab) == ["Owes $100"] and tab.value("Amount") == "250"
    tab.click("Save payment")
    tab.click("Yes, record it")
    expect badges(tab) == ["To refund $150"]
    save_entry(tab, "refund", "151")
    expect tab.is_visible("A refund can't be more than what's to refund.")
    tab.type("Amount", "150")
    tab.click("Save refund")
    expect badges(tab) == ["Settled"]

    for entry in ["1: Payment of $200", "2: Payment of $250"] {
      tab.click("Void entry {entry}")
      tab.click("Yes, void it")
    }

    expect tab.screen().contains("refunds would then exceed payments")
    expect badges(tab) == ["Owes $200"] and tab.texts(css(".figures dt + dd")) == ["$300", "$100"]
    expect tab.texts(css(".transfer s")) == ["Payment of $200 · Feb 26, 2027"]
    expect tab.texts(css(".transfer b"))
      == ["Payment of $250 · Mar 1, 2027", "Refund of $150 · Mar 1, 2027"]
    expect tab.texts(css(".entries small"))
      == ["“check 1042”", "Recorded by fay", "Recorded by fay", "Recorded by fay"]
  })
}

test "a payment's form keeps its text if the question is declined, and goes quietly once it's saved"
    with scenarios, test_tabs {
  set_time_limit(2m)
  play(() => {
    (admin, (fair, _)) = (signed_in("admin"), fair_with_rye_as(:exclusive))
    tab = open_statement(admin, fair, "Rye")
    begin_entry(tab, "payment", "750")
    tab.type("A note for fundraisers (optional)", "Check 1042")
    tab.click("Save payment")
    tab.press("escape")
    expect tab.value("Amount") == "750"
    expect tab.value("A note for fundraisers (optional)") == "Check 1042"
    expect sheet_of(admin, fair, "Rye").lines.is_empty()

    tab.click("Save payment")
    tab.click("Yes, record it")
    expect tab.texts(css(".entries small")) == ["“Check 1042”", "Recorded by Admin"]
    expect badges(tab) == ["To refund $50"] and tab.count(css("form")) == 0
    expect warnings(tab) == []
  })
}

test "a fundraiser closes a statement, and reopens it" with scenarios, test_tabs {
  set_time_limit(2m)
  is_canceled = each(true, false)
  play(() => {
    (admin, (fair, _)) = (signed_in("admin"), fair_with_rye_as(:exclusive))
    pay(admin, fair, "Rye", 200)
    if is_canceled { cancel_event(admin, fair) } else { wait(until_after_the_event) }
    tab = open_statement(admin, fair, "Rye")
    unsettled: List<Text> = if is_canceled { ["To refund $200"] } else { ["Owes $500", "Overdue"] }
    expect badges(tab) == unsettled
    tab.click("Close statement")
    warning = if is_canceled { "$200 will be kept as a gift." } else { "$500 will be written off." }
    expect tab.screen().contains(warning)
    tab.click("Yes, close it")
    expect badges(tab) == [if is_canceled { "Kept as a gift $200" } else { "Written off $500" }]
    expect tab.texts(css("main button")) == ["Reopen"]
    tab.click("Reopen")
    expect badges(tab) == unsettled
  })
}

test "a payment isn't recorded twice, by a lost reply or by a second fundraiser"
    with scenarios, test_tabs {
  set_time_limit(2m)
  is_up_to_date = each(true, false)
  play(() => {
    (fair, _) = fair_with_rye_as(:ordinary)
    first = open_statement(signed_in("admin"), fair, "Rye")
    second = open_statement(invited("fay", :fundraiser).0, fair, "Rye")
    begin_entry(second, "payment", "300")
    if not is_up_to_date {
      second.set_network(:late_request(20s))
      second.click("Save payment")
    }

    first.set_network(:lost_reply(1))
    save_entry(first, "payment", "300")
    wait(1m)
    if is_up_to_date { second.click("Save payment") }
    expect second.has_text(css("form"), "changed") and not second.is_visible("Yes, record it")
    expect badges(first) == ["Settled"] and first.count(css(".entries li")) == 1
    expect first.count(css("form")) == 0
  })
}
