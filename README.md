# The Only Bakery Sponsor

A charity's sponsorship board. Fundraisers post events, and businesses offer an ordinary amount, a larger one to be their trade's only sponsor, or both. For each trade, the app weighs the best exclusive offer against the ordinary ones added up, and recommends the greater. Businesses see whether their trade is still open, and are mailed when their offer is decided. A report shows fundraisers whether exclusivity has paid. The app also keeps a statement of what each sponsor owes, has paid and is to be refunded, though it moves no money.

    ADMIN_EMAIL=you@example.com ADMIN_PASSWORD=a-long-password stet run --watch

Open http://127.0.0.1:8081, sign in as that admin, and post an event. Invite other fundraisers under People. Anyone else who joins is a business. `stet run` prints the mail that it would send, including the code to join, and needs Node 22.15 or later. Admins give out roles, and can demote or disable each other.

To record a payment or a refund, choose the business under Money at the foot of its event's page, or on the Money screen, which lists all that's still owed or to refund.

If two trades are really one, choose "Merge into…" beside the duplicate, under Businesses and then Edit the trades. That can't be undone. It's refused while any of the duplicate's businesses sponsors an upcoming event, and past events keep their offers under the duplicate.

Two things call for Disable, under People:
- **Disable a fundraiser who leaves.** One who is only demoted may register a business, and bid against amounts that they've read.
- **Disable a business whose revisions hold up decisions.** Each revision gets a decision in its trade refused. Its offer still counts until it's declined.

NOTES.md has the rules. In the code, start with src/state.stet (the data and its rules), src/comparison.stet (the recommendation), src/statement.stet (who owes what) and src/access.stet (who may read an amount). The page is in site/.

## What's proved
`stet prove` shows these, taking the word of Stet's libraries for how the store works. Each says where its proof stops. src/promises.stet has what the claims say of the saved rows.

**For every change that the server can make:**
- **An exclusive sponsor never shares an event with another from its trade.** Until the event ends, that goes by the trades that the businesses are in today, so correcting or merging one can't break it. That part assumes that the clock isn't set back past an event's end.
- **A sponsor has an offer that isn't declined, with the kind of amount that was accepted.**
- **Only a fundraiser changes an event or its sponsors. Only a business sets its own amounts, and not while its offer is accepted.** No event or business is removed.
- **What was passed up is on record for just the trades that have a sponsor, and isn't rewritten while they have one.**
- **An event's details, offers, sponsors and what it passed up are fixed once it has ended or been canceled.** So is the trade that each of its offers is listed under, even if the business's is corrected or merged away. Working out when its day ends is only tested, and a clock that's set back past that reopens the event. Accepting an offer there fails, and saves nothing, if its business has since moved to another trade.
- **A trade stays on the list while a business is in it, or an offer is listed under it.** That an unused one can be removed is only tested.
- **Only a fundraiser marks a trade as merged away, the mark is never removed, and no business is ever in such a trade.**
- **A fundraiser's account never registers a business,** even if it was promoted a moment before. The one function that gives out roles never promotes a business, in the data that it's handed. The compiler checks that the only other code that sets a role is the demotion at a start. The admin from ADMIN_EMAIL is a new account, on the library's word.
- **A business's refunds for an event never add up to more than its payments,** even if two fundraisers act at once.
- **No entry is lost, moved to another statement, or changed except by voiding, and a void one stays void.** Only a fundraiser records or voids one, and not in a closed statement. A statement can't be closed while its event is upcoming.

**For the recommendation and the decisions:**
- **A trade's contest holds each of that trade's offers for the event once, as it's saved, and no others.** No trade with an offer is left out.
- **It recommends the greater side of the offers that aren't declined, and the ordinary one on a tie. The business that it puts forward made the earliest of the best exclusive offers.** That an offer is stamped with the right time is only tested, and so is the way from there to the screen.
- **Accepting one offer, or all the ordinary ones, only takes amounts that the fundraiser was shown,** and of the kind that they chose. "Shown" means in a contest with the fingerprint that their page sent back, which is a SHA-256 hash of its offers. That any change to an offer changes the fingerprint is only tested, and so is that the page sends the one for what it drew. A new route that saved a sponsor by itself would need its own claim.
- **When either way of accepting gives a trade its first sponsor, it records what the other kind of offer came to. An offer that's declined as "Not this time" counts just as a waiting one does, and a "Not suitable" one doesn't count.** The way from that figure to the report is only tested, and so is that Decline saves the reason that was chosen.
- **The board never tells a business that its trade has more room than it does.** That it never says less is only tested.

**For a merge:**
- **One that's saved has moved each of the duplicate's businesses to the kept trade, and changed no other business.** Their offers for upcoming events are then in the kept trade too, unless the clock has been set back past an event's end. The duplicate is marked as merged away, and the kept trade isn't. That a merge which fails saves nothing is on the store's word, and is tested with crashes and races.
- **It never changes an offer, a sponsor, an event, an entry, a closing or what was passed up,** so no amount or statement changes.
- **It only works if both trades can still be chosen, and their names and the number of businesses to move are those that the page sent back.** That it's also refused after a change which leaves those the same, such as one business joining as another leaves, is only tested. So are that the page sends what it showed, that any other merge is allowed, the reasons for a refusal, and who is mailed.

**For statements:**
- **A statement says what's due, what we hold and the difference, and is overdue just when something is owed after the event.** Each entry counts once, and a void one not at all. That holds for a fundraiser's view of it and for the business's own. That its entries are listed as they're saved is only tested.
- **Recording adds just the one entry that was sent, and voiding voids just the one that was chosen. A refund never leaves a business owing, and an unconfirmed payment never leaves anything to refund.** The limit on an entry's date, and whom a payment may be for, are only tested.
- **Recording, voiding, closing and reopening only work if what's due and the statement's revision are those that the page sent back.** Each moves the revision on and changes no other statement, so the same request can't count twice. That the page sends those of what it drew is only tested.
- **An event's statements are found once each, and are just those with something due or any entry. A list's totals add up its statements, with no debt set against a refund, and closed ones only in Received.** The order, the Money screen's choice of the open ones, and the way from there to the screen are only tested.
- **"Not collected" adds up what each of a decision's sponsors is short by.** The way from that figure to the report is only tested.

**For privacy:**
- **The board's three queries answer the same whatever another business's amounts and entries are,** whichever kinds it offered, and for whichever reason any offer was declined, including the business's own. They give a business the events, its trade's room, its own offers and statements, and the sponsors.
- **So do making, revising and withdrawing an offer,** in their replies, their refusals and what they save.
- **The title and the news in a mail don't depend on any offer's amounts, or on why it was declined.** All that they take from an offer's terms is whether the business that's being mailed has offered an ordinary amount. Who gets a mail, and when, is only tested.
- The compiler checks that only six functions can open a saved amount, entry or note on an entry: two for a business's own, one for fundraisers, the two that hold the rules on saved data, and the mail's check for an ordinary amount. The code that sends the mail can only reach the last. An entry's note and who recorded it are sealed apart, for fundraisers, but that no reply to its business has them is only tested. A reason for declining isn't sealed in that way. Nothing stops a new route from showing a reason, saying that a rival has entries, or comparing a saved offer with a guess, or a fundraiser's route from copying an amount to where businesses can read it. That none does is only tested.

These proofs say nothing of timing or panics, and a business can still guess that an exclusive offer which beat its own was larger.

## What's checked as it runs
A change that breaks a rule in src/state.stet saves nothing. One of those rules is only checked, and not proved for every route: that a business's account never becomes a fundraiser.

A new release also checks the rows that were already saved against six rules, and won't start if one is broken: that exclusive sponsors are alone, that sponsors have offers, that what was passed up is on record, that every trade in use is on the list, that no business is in a merged trade, and that each business's entries are its own and their refunds don't exceed their payments. The other rules only see changes.

## What's only tested
`stet test --scripts` runs the real server and page for several people at once. Nothing about the page is proved.

- That what should be allowed is. In generated runs, four businesses make, revise and withdraw offers for two events, while a fundraiser decides on them, corrects and merges trades and keeps their statements, one event ends and the other is canceled. The refusals, contests, recommendations, totals, statements, boards, mail and report are compared with a plain model as they go, in src/model.tests. That's also what shows that money never blocks a decision, a withdrawal or a corrected trade.
- Two fundraisers accepting, recording, voiding or merging at once, a registration that races a promotion or a merge, screens that are out of date, lost replies, crashes and restarts.
- That no number or length of offers makes a decision too large to send.
- That a held-up mail is true when it's sent, and that a business's last mail has the latest news, though the relay is slow or the server crashes.
- That an offer which was declined before there were reasons is "Not suitable", and that the figures already on record stay.
- That sponsors from before there were statements owe in full, and that nobody is mailed for that.
- That a start demotes any business that was saved as a fundraiser, and nobody else.
- That no other route, or refusal, tells a business a rival's amounts, which kinds it offered, whether it has paid, or why an offer was declined.
- That a merged trade isn't offered as a choice, and is listed apart if a past event needs it.
- In Chromium, that merging fits on a phone, and that the report's "Not collected" is in view at seven widths from 390 to 1,280 pixels.
- The figures, lists and bars on the screens, the advice to release a sponsor, what Release and Cancel event say will be to refund, the mark on a disabled account's offer, and that a card's buttons are unavailable while it saves.

## Parts
The page uses Stet's look, data_table, dialog, tabs, toasts, combobox, icons and avatar. The bars are drawn by hand, since there's no part for charts. Trades are picked with a plain select, which suits a short list. A statement's entries are a plain list, since they keep their order and have no columns. It leaves out menus and tooltips, since every button fits in view with its label.

## Putting it online
Stet's pages are experimental, and `stet doc KNOWN.pages` lists their known bugs.

For a hosting service, run `stet release --verify --target x86_64-linux-gnu` and then `stet deploy docker`, which adds a Dockerfile and out/backup. Ship everything in out/, and give it these settings. `stet doc DEPLOY BACKUPS` has the rest.
- HOST=0.0.0.0 serves other machines, and PORT is 8080 by default. HOSTS lists the names that people call it by, separated by commas, such as notes.example.com or a router's nas.lan or nas.fritz.box. The server refuses any other, apart from an address or a local name such as localhost.
- STET_BEHIND_PROXY=https says that a proxy in front of it handles TLS. With no proxy, as on a local network, set it to `none`. Passwords and cookies then travel unencrypted.
- DATA is the folder that it saves in, which has to be on a disk that lasts. After the first start, set DATA_THERE=1, so that it won't start empty if that disk is missing. Back it up with `out/backup --from FOLDER --to NEW_FOLDER`, and never with cp. A release from before there were merges refuses data in which a business has since registered or changed trade, or a trade has been renamed or merged. One from before there were statements refuses data that has any entry or closing in it, and one from before Decline asked for a reason won't start on data that a later one has saved offers in. Going back to any of those takes a backup.
- TZ is the charity's time zone, such as America/Chicago, which decides when an event's day ends, and the latest date that an entry can have. It's the machine's by default.
- ADMIN_EMAIL and ADMIN_PASSWORD add an admin. Use an address that's yours, since its mail can reset the password. If no admin can sign in, a new address adds another.
- SMTP is the mail relay's HOST:PORT, and SMTP_LOGIN is user:password@HOST if it needs a login. MAIL_FROM is the sender's address, and SITE_URL is where a mail's links lead.
