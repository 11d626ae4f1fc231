# The Only Bakery Sponsor

A charity's sponsorship board. Fundraisers post events, and businesses offer an ordinary amount, a larger one to be their trade's only sponsor, or both. For each trade, the app weighs the best exclusive offer against the ordinary ones added up, and recommends the greater. Businesses see whether their trade is still open, and are mailed when their offer is decided. A report shows fundraisers whether exclusivity has paid.

    ADMIN_EMAIL=you@example.com ADMIN_PASSWORD=a-long-password stet run --watch

Open http://127.0.0.1:8081, sign in as that admin, and post an event. Invite other fundraisers under People. Anyone else who joins is a business. `stet run` prints the mail that it would send, including the code to join, and needs Node 22.15 or later. Admins give out roles, and can demote or disable each other.

Two things call for Disable, under People:
- **Disable a fundraiser who leaves.** One who is only demoted may register a business, and bid against amounts that they've read.
- **Disable a business whose revisions hold up decisions.** Each revision gets a decision in its trade refused. Its offer still counts until it's declined.

NOTES.md has the rules. In the code, start with src/state.stet (the data and its rules), src/comparison.stet (the recommendation) and src/access.stet (who may read an amount). The page is in site/.

## What's proved
`stet prove` shows these, taking the word of Stet's libraries for how the store works. Each says where its proof stops. src/promises.stet has what the claims say of the saved rows.

**For every change that the server can make:**
- **An exclusive sponsor never shares an event with another from its trade.** Until the event ends, that goes by the trades that the businesses are in today, so correcting one can't break it. That part assumes that the clock isn't set back past an event's end.
- **A sponsor has an offer that isn't declined, with the kind of amount that was accepted.**
- **Only a fundraiser changes an event or its sponsors. Only a business sets its own amounts, and not while its offer is accepted.** No event or business is removed.
- **What was passed up is on record for just the trades that have a sponsor, and isn't rewritten while they have one.**
- **An event's details, offers, sponsors and what it passed up are fixed once it has ended or been canceled.** So is the trade that each of its offers is listed under, even if the business's is corrected. Working out when its day ends is only tested, and a clock that's set back past that reopens the event. Accepting an offer there fails, and saves nothing, if its business has since moved to another trade.
- **A trade stays on the list while a business is in it, or an offer is listed under it.** That an unused one can be removed is only tested.
- **A fundraiser's account never registers a business,** even if it was promoted a moment before. The one function that gives out roles never promotes a business, in the data that it's handed. The compiler checks that the only other code that sets a role is the demotion at a start. The admin from ADMIN_EMAIL is a new account, on the library's word.

**For the recommendation and the decisions:**
- **A trade's contest holds each of that trade's offers for the event once, as it's saved, and no others.** No trade with an offer is left out.
- **It recommends the greater side of the offers that aren't declined, and the ordinary one on a tie. The business that it puts forward made the earliest of the best exclusive offers.** That an offer is stamped with the right time is only tested, and so is the way from there to the screen.
- **Accepting one offer, or all the ordinary ones, only takes amounts that the fundraiser was shown,** and of the kind that they chose. "Shown" means in a contest with the fingerprint that their page sent back, which is a SHA-256 hash of its offers. That any change to an offer changes the fingerprint is only tested, and so is that the page sends the one for what it drew. A new route that saved a sponsor by itself would need its own claim.
- **When either way of accepting gives a trade its first sponsor, it records what the other kind of offer came to. An offer that's declined as "Not this time" counts just as a waiting one does, and a "Not suitable" one doesn't count.** The way from that figure to the report is only tested, and so is that Decline saves the reason that was chosen.
- **The board never tells a business that its trade has more room than it does.** That it never says less is only tested.

**For privacy:**
- **The board's three queries answer the same whatever another business's amounts are,** whichever kinds it offered, and for whichever reason any offer was declined, including the business's own. They give a business the events, its trade's room, its own offers and the sponsors.
- **So do making, revising and withdrawing an offer,** in their replies, their refusals and what they save.
- **The title and the news in a mail don't depend on any offer's amounts, or on why it was declined.** All that they take from an offer's terms is whether the business that's being mailed has offered an ordinary amount. Who gets a mail, and when, is only tested.
- The compiler checks that only four functions can open a saved amount: one for its business, one for fundraisers, the check that a sponsor has one, and the mail's check for an ordinary one. The code that sends the mail can only reach the last. A reason for declining isn't sealed in that way. Nothing stops a new route from showing a reason or comparing a saved offer with a guess, or a fundraiser's route from copying an amount to where businesses can read it. That none does is only tested.

These proofs say nothing of timing or panics, and a business can still guess that an exclusive offer which beat its own was larger.

## What's checked as it runs
A change that breaks a rule in src/state.stet saves nothing. One of those rules is only checked, and not proved for every route: that a business's account never becomes a fundraiser.

A new release also checks the rows that were already saved against four rules, and won't start if one is broken: that exclusive sponsors are alone, that sponsors have offers, that what was passed up is on record, and that every trade in use is on the list. The other rules only see changes.

## What's only tested
`stet test --scripts` runs the real server and page for several people at once. Nothing about the page is proved.

- That what should be allowed is. In generated runs, four businesses make, revise and withdraw offers for two events, while a fundraiser decides on them and corrects trades, one event ends and the other is canceled. After each step, the refusals, contests, recommendations, totals, boards, mail and report are compared with a plain model, in src/model.tests.
- Two fundraisers accepting at once, a registration that races a promotion, screens that are out of date, lost replies, crashes and restarts.
- That no number or length of offers makes a decision too large to send.
- That a held-up mail is true when it's sent, and that a business's last mail has the latest news, though the relay is slow or the server crashes.
- That an offer which was declined before there were reasons is "Not suitable", and that the figures already on record stay.
- That a start demotes any business that was saved as a fundraiser, and nobody else.
- That no other route, or refusal, tells a business a rival's amounts, which kinds it offered, or why an offer was declined.
- The figures, lists and bars on the screens, the advice to release a sponsor, the mark on a disabled account's offer, and that a card's buttons are unavailable while it saves.

## Parts
The page uses Stet's look, data_table, dialog, tabs, toasts, icons and avatar. The bars are drawn by hand, since there's no part for charts. It leaves out combobox, since a plain select suits a short list of trades, and menus and tooltips, since every button fits in view with its label.

## Putting it online
Stet's pages are experimental, and `stet doc KNOWN.pages` lists their known bugs.

For a hosting service, run `stet release --verify --target x86_64-linux-gnu` and then `stet deploy docker`, which adds a Dockerfile and out/backup. Ship everything in out/, and give it these settings. `stet doc DEPLOY BACKUPS` has the rest.
- HOST=0.0.0.0 serves other machines, and PORT is 8080 by default. HOSTS lists the names that people call it by, separated by commas, such as notes.example.com or a router's nas.lan or nas.fritz.box. The server refuses any other, apart from an address or a local name such as localhost.
- STET_BEHIND_PROXY=https says that a proxy in front of it handles TLS. With no proxy, as on a local network, set it to `none`. Passwords and cookies then travel unencrypted.
- DATA is the folder that it saves in, which has to be on a disk that lasts. After the first start, set DATA_THERE=1, so that it won't start empty if that disk is missing. Back it up with `out/backup --from FOLDER --to NEW_FOLDER`, and never with cp. A release from before Decline asked for a reason won't start on data that a later one has saved offers in, so going back to one takes a backup.
- TZ is the charity's time zone, such as America/Chicago, which decides when an event's day ends. It's the machine's by default.
- ADMIN_EMAIL and ADMIN_PASSWORD add an admin. Use an address that's yours, since its mail can reset the password. If no admin can sign in, a new address adds another.
- SMTP is the mail relay's HOST:PORT, and SMTP_LOGIN is user:password@HOST if it needs a login. MAIL_FROM is the sender's address, and SITE_URL is where a mail's links lead.
