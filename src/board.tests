import calls { Seen }
import test_tabs { css }
import server/scenarios { wait }
import ./account { signed_in }
import ./businesses { registered }
import ./decisions { accepting }
import ./events { post_event }
import ./main { play }
import ./offers

test "a business's offers are listed, with what it has pledged" with scenarios, test_tabs {
  set_time_limit(2m)
  play(() => {
    (admin, rye) = (signed_in("admin"), registered("Rye", "Baking"))
    (fair, gala, ball, quiz) =
      (post_event("Fair"), post_event("Gala"), post_event("Ball"), post_event("Quiz"))
    _ = post_event("Walk")
    for id in [fair, gala, ball, quiz] {
      rye.send(Server.offers.make(id, Terms { ordinary: 300, exclusive: 900 }))
    }

    admin.send(accepting(admin, fair, "Rye", :exclusive))
    for id in [gala, ball] { admin.send(accepting(admin, id, "Rye", :ordinary)) }
    admin.send(Server.events.cancel(Seen.of(admin.send(Server.board.event(ball)).listing)))
    wait(72h)

    tab = rye.open_tab("/offers")
    expect tab.is_visible("You've pledged $1,200 in all. Thank you!")
    expect tab.texts(css("tbody tr:has(a) > *")).chunks(6).map(cells => cells.join(" | ")) == [
      "Fair | Mar 3, 2027 | Exclusive sponsor | $300 | $900 | $900",
      "Gala | Mar 3, 2027 | Sponsor | $300 | $900 | $300",
      "Ball | Mar 3, 2027 | Event canceled | $300 | $900 | —",
      "Quiz | Mar 3, 2027 | Not accepted | $300 | $900 | —",
    ]
  })
}
