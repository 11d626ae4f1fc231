# The Only Bakery Sponsor

A charity's sponsorship board. Fundraisers post events, and businesses offer an ordinary amount, a larger one to be their trade's only sponsor, or both. For each trade, the app weighs the best exclusive offer against the ordinary ones added up, and recommends the greater. Businesses see whether their trade is still open, and are mailed when their offer is decided. A report shows fundraisers whether exclusivity has paid.

    ADMIN_EMAIL=you@example.com ADMIN_PASSWORD=a-long-password stet run --watch

Open http://127.0.0.1:8081, sign in as that admin, and post an event. Invite other fundraisers under People. Anyone else who joins is a business. `stet run` prints the mail that it would send, including the code to join, and needs Node 22.15 or later. Admins give out roles, and can demote or disable each other.

NOTES.md has the rules, and the questions that the brief left open. In the code, start with src/state.stet (the data and its rules), src/comparison.stet (the recommendation) and src/access.stet (who may read an amount). The page is in site/.

## What's proved
`stet prove` shows these, taking the word of Stet's libraries for how the store works. Each says where its proof stops. src/promises.stet has what the claims say of the saved rows.

**For every change that the server can make:**
- **An exclusive sponsor never shares an event with another from its trade.** Until the event ends, that goes by the trades that the businesses are in today, so correcting one can't break it. That part assumes that the clock isn't set back past an event's end.
- **A sponsor has an offer that isn't declined, with the kind of amount that was accepted.**
- **Only a fundraiser changes an event or its sponsors. Only a business sets its own amounts, and not while its offer is accepted.** No event or business is removed.
- **What was passed up is on record for just the trades that have a sponsor, and isn't rewritten while they have one.** That it's the right figure is only tested.
- **An event's details, offers, sponsors and what it passed up are fixed once it has ended or been canceled.** Working out when its day ends is only tested. The trade that an unaccepted offer is listed under isn't fixed, so a past event's recommendation can change (see NOTES.md).
- **A fundraiser's account never registers a business,** even if it was promoted a moment before. The one function that gives out roles never promotes a business, in the data that it's handed. The compiler checks that the only other code that sets a role is the demotion at a start. The admin from ADMIN_EMAIL is a new account, on the library's word.

**For the recommendation and the decisions:**
- **A trade's contest holds each of that trade's offers for the event once, as it's saved, and no others.** No trade with an offer is left out.
- **It recommends the greater side of the offers that aren't declined, and the ordinary one on a tie. The business that it puts forward made the earliest of the best exclusive offers.** That an offer is stamped with the right time is only tested, and so is the way from there to the screen.
- **Accepting one offer, or all the ordinary ones, only takes amounts that the fundraiser was shown,** and of the kind that they chose. "Shown" means in a contest with the fingerprint that their page sent back, which is a SHA-256 hash of its offers. That any change to an offer changes the fingerprint is only tested, and so is that the page sends the one for what it drew. A new route that saved a sponsor by itself would need its own claim.
- **The board never tells a business that its trade has more room than it does.** That it never says less is only tested.

**For privacy:**
- **The board's three queries answer the same whatever another business's amounts are,** and whichever kinds it offered. They give a business the events, its trade's room, its own offers and the sponsors.
- **So do making, revising and withdrawing an offer,** in their replies, their refusals and what they save.
- **The title and the news in a mail don't depend on any offer's amounts.** Who gets a mail, and when, is only tested.
- The compiler checks that only three functions can open a saved amount: one for its business, one for fundraisers, and the check that a sponsor has one. The code that sends the mail can't reach them. That doesn't stop a new route from comparing a saved offer with a guess, or a fundraiser's route from copying an amount to where businesses can read it. That none does is only tested.

These proofs say nothing of timing or panics, and a business can still guess that an exclusive offer which beat its own was larger.

## What's checked as it runs
A change that breaks a rule in src/state.stet saves nothing. One of those rules is only checked, and not proved for every route: that a business's account never becomes a fundraiser.

A new release also checks the rows that were already saved against three rules, and won't start if one is broken: that exclusive sponsors are alone, that sponsors have offers, and that what was passed up is on record. The other rules only see changes.

## What's only tested
`stet test --scripts` runs the real server and page for several people at once. Nothing about the page is proved.

- That what should be allowed is. In generated runs, four businesses make, revise and withdraw offers for two events, while a fundraiser decides on them and corrects trades, one event ends and the other is canceled. After each step, the refusals, contests, recommendations, totals, boards, mail and report are compared with a plain model, in src/model.tests.
- Two fundraisers accepting at once, a registration that races a promotion, screens that are out of date, lost replies, crashes and restarts.
- That no number or length of offers makes a decision too large to send.
- That a held-up mail is true when it's sent, and that a business's last mail has the latest news, though the relay is slow or the server crashes.
- That a start demotes any business that was saved as a fundraiser, and nobody else.
- That no other route, or refusal, tells a business a rival's amounts, or which kinds it offered.
- The figures, lists and bars on the screens.

## Parts
The page uses Stet's look, data_table, dialog, tabs, toasts, icons and avatar. The bars are drawn by hand, since there's no part for charts. It leaves out combobox, since a plain select suits a short list of trades, and menus and tooltips, since every button fits in view with its label.

## Putting it online
Stet's pages are experimental, and `stet doc KNOWN.pages` lists their known bugs.

For a hosting service, run `stet release --verify --target x86_64-linux-gnu` and then `stet deploy docker`, which adds a Dockerfile and out/backup. Ship everything in out/, and give it these settings. `stet doc DEPLOY BACKUPS` has the rest.
- HOST=0.0.0.0 serves other machines, and PORT is 8080 by default. HOSTS lists the names that people call it by, separated by commas, such as notes.example.com or a router's nas.lan or nas.fritz.box. The server refuses any other, apart from an address or a local name such as localhost.
- STET_BEHIND_PROXY=https says that a proxy in front of it handles TLS. With no proxy, as on a local network, set it to `none`. Passwords and cookies then travel unencrypted.
- DATA is the folder that it saves in, which has to be on a disk that lasts. After the first start, set DATA_THERE=1, so that it won't start empty if that disk is missing. Back it up with `out/backup --from FOLDER --to NEW_FOLDER`, and never with cp.
- TZ is the charity's time zone, such as America/Chicago, which decides when an event's day ends. It's the machine's by default.
- ADMIN_EMAIL and ADMIN_PASSWORD add an admin. Use an address that's yours, since its mail can reset the password. If no admin can sign in, a new address adds another.
- SMTP is the mail relay's HOST:PORT, and SMTP_LOGIN is user:password@HOST if it needs a login. MAIL_FROM is the sender's address, and SITE_URL is where a mail's links lead.
