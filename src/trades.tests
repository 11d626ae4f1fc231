import test_tabs { css }
import server/scenarios { TestClient, kill, start }
import ./helpers { joined, signed_in, trade_named }
import ./main { play }

test "a fundraiser adds, renames and removes trades, but can't list one twice"
    with scenarios, test_tabs {
  play(() => {
    tab = signed_in("admin").open_tab("/businesses/trades")
    tab.type("New trade", " baking ")
    tab.click("Add trade")
    expect tab.is_visible("That trade is already on the list.")
    tab.type("New trade", "Antiques")
    tab.click("Add trade")
    tab.click("Rename Auto repair")
    tab.type("Trade's name", "Autos")
    tab.click("Save")
    tab.click("Remove Accounting")
    expect tab.texts(css("li p"))[..3] == ["Antiques", "Autos", "Baking"]
  })
}

test "a trade that was removed doesn't come back at a restart" with scenarios {
  play(() => {
    admin = signed_in("admin")
    admin.send(Server.trades.remove(Seen.of(trade_named(admin, "Law"))))
    kill()
    start([])
    expect admin.send(Server.trades.list()).size == common_trades.size - 1
  })
}

test "a business can't add a trade to have to itself" with scenarios {
  play(() => {
    expect joined("rye").send(Server.trades.add("Sourdough")) fails e and e.kind is :forbidden
  })
}
