# The Only Bakery Sponsor

A charity's sponsorship board. Fundraisers post events, and businesses offer an ordinary amount, a larger one to be their trade's only sponsor, or both. For each trade, the app weighs the best exclusive offer against the ordinary ones added up, and recommends the greater. Businesses see whether their trade is still open, and are mailed when their offer is decided. A report shows fundraisers whether exclusivity has paid. The app also keeps a statement of what each sponsor owes, has paid and is to be refunded, though it moves no money.

    ADMIN_EMAIL=you@example.com ADMIN_PASSWORD=a-long-password stet run --watch

Open http://127.0.0.1:8081, sign in as that admin, and post an event. Invite other fundraisers under People. Anyone else who joins is a business. `stet run` prints the mail that it would send, including the code to join, and needs Node 22.15 or later. Admins give out roles, and can demote or disable each other.

To record a payment or a refund, choose the business under Money at the foot of its event's page, or on the Money screen, which lists all that's still owed or to refund.

If two trades are really one, choose "Merge into…" beside the duplicate, under Businesses and then Edit the trades. That can't be undone. It's refused while any of the duplicate's businesses sponsors an upcoming event, and past events keep their offers under the duplicate.

Two things call for Disable, under People:
- **Disable a fundraiser who leaves.** One who is only demoted may register a business, and bid against amounts that they've read.
- **Disable a business whose revisions hold up decisions.** Each revision gets a decision in its trade refused. Its offer still counts until it's declined.

NOTES.md has the rules. In the code, start with src/state.stet (the data and its rules), src/comparison.stet (the recommendation), src/statement.stet (who owes what) and src/access.stet (who may read an amount). The page is in site/.

## Limits, and what to do about them
- **A prank can stay in the report,** since what was passed up is fixed when a trade's first sponsor is accepted. Decline it as "Not suitable" before then. Otherwise decline it, release all that trade's sponsors and accept them again before the event ends, which mails them.
- **So can an offer from the wrong trade.** Once corrected, it can be passed up in one trade and raised in the other. Correct it first, or else release the old trade's sponsors and accept them again in the same way.
- **A rival can get around an exclusive deal by registering in another trade.** Check a business's trade before you accept it. If it's too late for that, release it and correct it under Businesses.
- **Duplicate trades that each have a sponsor of an upcoming event can't be merged either way,** and an exclusive deal in one doesn't cover the other. Release one trade's sponsors and then merge, or wait until their events are over.
- **Names that look alike can count as different,** as with a doubled or invisible space. Tell such businesses apart by their email under Businesses, and rename one there. Merge such trades.
- **An event can't be canceled once its day has ended,** so cancel one that's called off before midnight. After that its sponsors are overdue, and one that paid in full has nothing to refund. Close each statement to write off what's owed, first voiding any payment that you've given back. The report still counts the event.
- **Setting the server's clock back past an event's end reopens it.** Have whoever runs the server put its clock right, and leave that event alone meanwhile.
- **A mail that the relay refuses is dropped, and only the server's log says so.** If a sponsor has to know, write to its address under Businesses.
- **A business that's accepted while its account is disabled is never mailed about it,** but owes the amount. Enable it first, or tell it yourself.
- **A business can't be handed to another account.** If its contact leaves, whoever gets their mail can reset the password. Otherwise rename and disable the old business, so that a new account can register its name. Its offers and statements stay with the old one.

## What's proved
`stet prove` shows the rules in bold, taking the word of Stet's libraries for how the store works. src/promises.stet has what the claims say of the saved rows.

**These gaps apply throughout:**
- The proofs are about the server. The way from a proved figure to the screen is only tested.
- They show that what's saved or answered is right, and not that a fair request is granted. That's only tested.
- Where a rule checks what a fundraiser saw, it goes by what their page sends back. That this is what they were shown is only tested.
- An event is over at a time that's saved when it's posted or edited, and again at each start. Which moment is midnight is on the library's word, and that posting and editing save it is only tested. The rules assume that the clock isn't set back past it, which would reopen the event.

**For every change that the server can make:**
- **An exclusive sponsor never shares an event with another from its trade.** Correcting or merging a trade can't break that for an upcoming event. Nothing checks that a business chose its true trade, or that two trades aren't really one.
- **A sponsor has an offer that isn't declined, with the kind of amount that was accepted.**
- **Nobody but a business sets its amounts, and nobody changes an offer while it's accepted.**
- **Only a fundraiser changes an event's details or its sponsors, or cancels it, and no event or business is ever removed.** The server itself can move an upcoming event's end. That it only does so at a start isn't proved.
- **What the report calls "passed up" is on record for just the trades that have a sponsor, and isn't rewritten while they have one.**
- **Once an event is over or canceled, its details, its end, its offers and sponsors, and what it passed up are fixed.** So no change of time zone reopens it. Each offer stays under the trade that it was in then.
- **A trade stays on the list while a business is in it, or an offer is listed under it.**
- **Only a fundraiser merges a trade away. That's never undone, and no business is ever in such a trade.**
- **A fundraiser's account never registers a business,** even if it was promoted a moment before.
- **A business's refunds for an event never add up to more than its payments,** even if two fundraisers act at once.
- **No payment or refund is lost, moved to another statement, or changed except by voiding, which is final.**
- **Only a fundraiser records or voids one, and not in a closed statement. No statement is closed while its event is upcoming.**

**For a start:**
- **Bringing an event into the server's time zone makes it end at the midnight after its date, if it's still upcoming, and changes nothing else.** That a start does this for every event, and mails nobody, is only tested.

**For roles:**
- **Inviting someone, or changing their role, never makes a business a fundraiser.** The only other code that sets a role is the demotion at a start. The admin from ADMIN_EMAIL is a new account, on the library's word.

**For the recommendation and the decisions:**
- **A trade's comparison has each of that trade's offers for the event once, and no others.** No trade with an offer is left out.
- **It recommends the greater side of the offers that aren't declined, and the ordinary one on a tie.**
- **The business that it puts forward made the earliest of the best exclusive offers.** That an offer is stamped with the right time is only tested.
- **An acceptance takes just the kind of amount that was chosen, and only if the trade's offers match the fingerprint that the page sent back.** The fingerprint is a hash of the offers that the fundraiser saw. That any change to an offer changes it is only tested, and so is that accepting all the ordinary offers misses none.
- **When a trade gets its first sponsor, what the other kind of offer came to is recorded as passed up.** That counts offers declined as "Not this time", but not as "Not suitable". That Decline saves the reason that was chosen is only tested. So are the report's "Raised", "Gain" and verdict.
- **The board never tells a business that its trade has more room than it does.** That it never says less is only tested.

**For a merge:**
- **It moves each of the duplicate's businesses to the kept trade, with their offers for upcoming events, and changes no other business.** The duplicate is marked as merged away, and the kept trade isn't. That a merge which fails saves nothing is on the store's word. Who is mailed is only tested.
- **It never changes an offer, a sponsor, an event, a statement or what was passed up.**
- **It only works if both trades can still be chosen, and their names and the number of businesses to move are as the fundraiser saw them.** That it's also refused after a change which leaves those the same, such as one business joining as another leaves, is only tested.

**For statements:**
- **A statement says what's due, what we hold and the difference.** Each payment or refund counts once, and a void one not at all. That holds for a fundraiser's view and for the business's own. The list of entries beneath is only tested.
- **It's overdue just when something is owed after the event.** For the business's view, telling that the event is over is only tested.
- **Recording adds just the one entry that was sent, and voiding voids just the one that was chosen.** The limit on an entry's date, and whom a payment may be for, are only tested.
- **A refund never leaves a business owing, and a payment leaves nothing to refund unless it was confirmed.**
- **Recording, voiding, closing and reopening only work on the version of the statement that the page sent back, and change no other statement.** So the same request can't count twice. That Close and Reopen do close and reopen it is only tested.
- **An event lists just the statements with something due or any entry, once each.** Their order is only tested, and so is which ones the Money screen lists.
- **A list's totals add up its statements, with no debt set against a refund, and closed ones only in Received.**
- **"Not collected" adds up what each of a decision's sponsors is short by.**

**For privacy:**
- **The board shows a business the same thing whatever its rivals' amounts and payments are,** whichever kinds of amount they offered, and for whichever reason any offer was declined, even its own. The board is the events, its trade's room, its own offers and statements, and the sponsors.
- **Making, revising and withdrawing an offer give none of that away either,** in a reply, a refusal or what's saved.
- **The title and the news in a mail don't depend on any offer's amounts, or on why it was declined.** All that can matter is whether the business itself offered an ordinary amount. Who gets a mail, and when, is only tested.
- **Amounts, entries and what was passed up are sealed, and only six functions can open them.** Two are for a business's own, one is for fundraisers, two check the rules on saved data, and one is the mail's check for an ordinary amount. The code that sends mail can only reach the last.

The rest of privacy is only tested:
- That no business is shown what was passed up, an entry's note or who recorded it. Those are sealed, but the proofs above don't cover them.
- That no other route gives a secret away. A new one could show a reason for declining, say that a rival has paid, compare a saved offer with a guess, or copy an amount to where businesses can read it.

The proofs say nothing of timing or panics, and a business can still guess that an exclusive offer which beat its own was larger.

## What's checked as it runs
A change that breaks a rule in src/state.stet saves nothing. One of those rules is only checked, and not proved for every route: that a business's account never becomes a fundraiser.

A new release also checks the rows that were already saved against six rules, and won't start if one is broken: that exclusive sponsors are alone, that sponsors have offers, that what was passed up is on record, that every trade in use is on the list, that no business is in a merged trade, and that each business's entries are its own and their refunds don't exceed their payments. The other rules only see changes.

## What's only tested
`stet test --scripts` runs the real server and page for several people at once. Nothing about the page is proved.

- That what should be allowed is. In generated runs, four businesses make, revise and withdraw offers for two events, while a fundraiser decides on them, corrects and merges trades and keeps their statements, one event ends and the other is canceled. The refusals, contests, recommendations, totals, statements, boards, mail and report are compared with a plain model as they go, in src/model.tests. That's also what shows that money never blocks a decision, a withdrawal or a corrected trade.
- Two fundraisers accepting, recording, voiding or merging at once, a registration that races a promotion or a merge, screens that are out of date, lost replies, crashes and restarts.
- That a payment, a refund, a void or a closing is refused if the statement has changed since its form or question appeared, even while the fundraiser's own save is slow or loses its replies. So a closing has the outcome and amount that its question named.
- That each form but those for accounts warns if its save fails, and gives no warning once it's saved. Searching for a business gives none either.
- That no number or length of offers makes a decision too large to send.
- That a held-up mail is true when it's sent, and that a business's last mail has the latest news, though the relay is slow or the server crashes.
- That an offer which was declined before there were reasons is "Not suitable", and that the figures already on record stay.
- That sponsors from before there were statements owe in full, and that nobody is mailed for that.
- That events end when a plain calendar says so, through generated restarts in any time zones, and that those saved by an earlier release do too.
- That a start demotes any business that was saved as a fundraiser, and nobody else.
- That no other route, or refusal, tells a business a rival's amounts, which kinds it offered, whether it has paid, or why an offer was declined.
- That a merged trade isn't offered as a choice, and is listed apart if a past event needs it.
- In Chromium, that merging fits on a phone, and that the report's "Not collected" is in view at seven widths from 390 to 1,280 pixels. Also that an offer's buttons are whole, with nothing to scroll sideways, at about 200 widths from 320 to 1,920 pixels.
- The figures, lists and bars on the screens, the advice to release a sponsor, what Release and Cancel event say will be to refund, the mark on a disabled account's offer, and that a card's buttons are unavailable while it saves.

## Parts
The page uses Stet's look, data_table, dialog, tabs, toasts, combobox, icons and avatar. The bars are drawn by hand, since there's no part for charts. Trades are picked with a plain select, which suits a short list. A statement's entries are a plain list, since they keep their order and have no columns. It leaves out menus and tooltips, since every button fits in view with its label.

## Putting it online
Stet's pages are experimental, and `stet doc KNOWN.pages` lists their known bugs.

For a hosting service, run `stet release --verify --target x86_64-linux-gnu` and then `stet deploy docker`, which adds a Dockerfile and out/backup. Ship everything in out/, and give it these settings. `stet doc DEPLOY BACKUPS` has the rest.
- HOST=0.0.0.0 serves other machines, and PORT is 8080 by default. HOSTS lists the names that people call it by, separated by commas, such as notes.example.com or a router's nas.lan or nas.fritz.box. The server refuses any other, apart from an address or a local name such as localhost.
- STET_BEHIND_PROXY=https says that a proxy in front of it handles TLS. With no proxy, as on a local network, set it to `none`. Passwords and cookies then travel unencrypted.
- DATA is the folder that it saves in, which has to be on a disk that lasts. After the first start, set DATA_THERE=1, so that it won't start empty if that disk is missing. Back it up with `out/backup --from FOLDER --to NEW_FOLDER`, and never with cp. A release from before there were merges refuses data in which a business has since registered or changed trade, or a trade has been renamed or merged. One from before there were statements refuses data that has any entry or closing in it, and one from before Decline asked for a reason won't start on data that a later one has saved offers in. Going back to any of those takes a backup.
- TZ is the charity's time zone, such as America/Chicago, which decides when an event's day ends, and the latest date that an entry can have. It's the machine's by default. After a restart with a new TZ, each upcoming event ends at that zone's midnight, which is at once if that has passed. Correcting TZ never reopens an event, so check it before you restart.
- ADMIN_EMAIL and ADMIN_PASSWORD add an admin. Use an address that's yours, since its mail can reset the password. If no admin can sign in, a new address adds another.
- SMTP is the mail relay's HOST:PORT, and SMTP_LOGIN is user:password@HOST if it needs a login. MAIL_FROM is the sender's address, and SITE_URL is where a mail's links lead.
