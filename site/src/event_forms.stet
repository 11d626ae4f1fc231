// The screens where a fundraiser posts an event and edits one.
import editing { Draft }
import router
import ../../src/account
import ../../src/board
import ../../src/event { Details }
import ../../src/events
import ./layout { Field, Shell }

view NewEventScreen() at "/new-event" in Shell {
  live is_fundraiser = await Server.account.is_fundraiser()
  var draft = Draft<Details>.blank()

  <title>"Post an event"</title>
  <h1>"Post an event"</h1>
  if not @is_fundraiser {
    <p class="alert">"Only fundraisers can post events."</p>
    return
  }
  <form
    class="card short"
    edits={edit @draft}
    key={1}
    on.submit={
      id = await Server.events.post(form)
      router.push("/events/{id}")
    }
  >
    <EventFields details={edit @draft}/>
    <footer>
      <button class="primary">"Post event"</button>
      <button type="button" class="ghost" on.click={router.push("/")}>"Back"</button>
    </footer>
  </form>
}

view EditEventScreen(id: Text) at "/events/{id}/edit" in Shell {
  live is_fundraiser = await Server.account.is_fundraiser()
  live posting = await Server.board.event(id)
  var draft = Draft.of(@posting.listing.details)

  <title>"Edit event"</title>
  <h1>"Edit event"</h1>
  if not @is_fundraiser {
    <p class="alert">"Only fundraisers can edit events."</p>
    return
  }
  <form
    class="card short"
    edits={edit @draft}
    key={id}
    on.submit={
      await Server.events.update(id, form)
      router.push("/events/{id}")
    }
  >
    <EventFields details={edit @draft}/>
    <footer>
      <button class="primary">"Save changes"</button>
      <button type="button" class="ghost" on.click={router.push("/events/{id}")}>"Back"</button>
    </footer>
  </form>
}

view EventFields(edit details: Draft<Details>) {
  <Field label="Title" value={edit @details.title} required autofocus/>
  <div class="pair">
    <Field label="Date" type="date" value={edit @details.date} required/>
    <Field label="Goal in dollars (optional)" inputmode="numeric" value={edit @details.goal}/>
  </div>
  <Field label="Place" value={edit @details.place} required/>
  <div>
    <label>
      "What's it for, and what do sponsors get?"
      <textarea rows="5" value={edit @details.about}></textarea>
    </label>
  </div>
}
