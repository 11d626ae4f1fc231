// Follows the example in README.md, step by step.
import test_tabs { BrowserTab, css, open_tab }
import server/scenarios { checkpoint }
import ./helpers { mailed_code, news_for, sign_in_by_form }
import ./main { play }

fn join_and_offer(tab: BrowserTab, name: Str, ordinary: Str, exclusive: Str = "") {
  since = checkpoint()
  tab.click("Create an account")
  tab.type("Email", "{name.lower_ascii()}@example.com")
  tab.type("Name", name)
  tab.type("Password", "rye-password")
  tab.click("Join")
  tab.type("Code", mailed_code(name, since))
  tab.click("Join")
  tab.type("Business name", name)
  tab.type("Trade", "Baking")
  tab.click("Register")

  tab.click("Fair")
  tab.type("Ordinary amount", ordinary)
  tab.type("Exclusive amount", exclusive)
  tab.click("Send offer")
  tab.click("Sign out")
}

test "the README's example runs as it's shown" with scenarios, test_tabs {
  set_time_limit(2m)
  play(() => {
    tab = open_tab("/")
    sign_in_by_form(tab, "admin", "a-password")
    tab.click("Post an event")
    tab.type("Title", "Fair")
    tab.type("Date", "2027-03-02")
    tab.type("Place", "Town Hall")
    tab.click("Post event")
    tab.click("Sign out")

    join_and_offer(tab, "Rye", ordinary: "300", exclusive: "700")
    join_and_offer(tab, "Bun", ordinary: "250")

    sign_in_by_form(tab, "admin", "a-password")
    tab.click("Fair")
    expect tab.texts(css(".bars b")) == ["$700", "$550"]
    expect tab.is_visible("Recommended: the best exclusive offer, which raises $150 more.")

    since = checkpoint()
    tab.click("Make Rye the only one")
    tab.click("Yes, accept")
    expect tab.texts(css(".bidder .row > *")) == ["Rye", "Exclusive sponsor", "Bun", "Trade taken"]
    expect news_for("rye", since).size == 1 and news_for("bun", since).size == 1
  })
}
