// The first screen, which lists the events.
import locale
import ../../src/board
import ./layout { Shell }

view HomeScreen() at "/" in Shell {
  live events = await Server.board.events()

  <title>"Events"</title>
  <h1>"Events"</h1>
  <ul class="list">
    for listing in @events {
      <li>"{listing.details.title}, {locale.date(listing.details.date)}"</li>
    }
  </ul>
}
