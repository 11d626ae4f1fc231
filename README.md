# The Only Bakery Sponsor

A charity's sponsorship board. Fundraisers post events, and businesses offer an ordinary amount, a larger one to be their trade's only sponsor, or both. For each trade, the app weighs the best exclusive offer against the ordinary ones added up, and recommends the greater. Businesses see whether their trade is still open, and are mailed when their offer is decided. A report shows fundraisers whether exclusivity has paid.

    ADMIN_EMAIL=you@example.com ADMIN_PASSWORD=a-long-password stet run --watch

Open http://127.0.0.1:8081, sign in as that admin, and post an event. Invite other fundraisers under People. Anyone else who joins is a business. `stet run` prints the mail that it would send, including the code to join, and needs Node 22.15 or later. Admins give out roles, and can demote or disable each other.

NOTES.md has the rules, and the questions that the brief left open. In the code, start with src/state.stet (the data and its rules), src/comparison.stet (the recommendation) and src/access.stet (who may read an amount). The page is in site/.

## What's proved
`stet prove` shows these, taking the word of Stet's libraries for how the store works.

- **No change lets an exclusive sponsor share an event with another from its trade.** A sponsor is recorded under its business's trade, which can't change while it's found to sponsor an upcoming event. Finding its events is only tested.
- **The comparison recommends the greater side, and the ordinary one on a tie.** Gathering a trade's offers for it, and picking the business that made the best one, are only tested.
- **The board's three queries answer the same whatever another business's amounts are.** They give a business the events, its trade's room, its own offers and the sponsors. The compiler also checks that only two functions can open a saved amount: one for its business, and one for fundraisers.
- **Only a fundraiser changes an event or its sponsors. Only a business sets its own amounts, and not while its offer is accepted.**
- **An event's details, offers and sponsors are fixed once it has ended or been canceled.** Working out when its day ends is only tested.

## What's only tested
`stet test --scripts` runs the real server and page for several people at once. Nothing about the page is proved.

- That what should be allowed is. Generated runs of decisions are compared with a plain model.
- Two fundraisers accepting at once, screens that are out of date, lost replies, crashes and restarts.
- That no other route, or refusal, tells a business a rival's amounts, and that no account is both a business and a fundraiser.
- The totals, the report, the mail, and the figures, lists and bars on the screens.

A business can still guess that an exclusive offer which beat its own was larger.

## Parts
The page uses Stet's look, data_table, dialog, tabs, toasts, icons and avatar. The bars are drawn by hand, since there's no part for charts. It leaves out combobox, since a plain select suits a short list of trades, and menus and tooltips, since every button fits in view with its label.

## Putting it online
Stet's pages are experimental, and `stet doc KNOWN.pages` lists their known bugs.

For a hosting service, run `stet release --verify --target x86_64-linux-gnu` and then `stet deploy docker`, which adds a Dockerfile and out/backup. Ship everything in out/, and give it these settings. `stet doc DEPLOY BACKUPS` has the rest.
- HOST=0.0.0.0 serves other machines, and PORT is 8080 by default. HOSTS lists the names that people call it by, separated by commas, such as notes.example.com or a router's nas.lan or nas.fritz.box. The server refuses any other, apart from an address or a local name such as localhost.
- STET_BEHIND_PROXY=https says that a proxy in front of it handles TLS. With no proxy, as on a local network, set it to `none`. Passwords and cookies then travel unencrypted.
- DATA is the folder that it saves in, which has to be on a disk that lasts. After the first start, set DATA_THERE=1, so that it won't start empty if that disk is missing. Back it up with `out/backup --from FOLDER --to NEW_FOLDER`, and never with cp.
- TZ is the charity's time zone, such as America/Chicago, which decides when an event's day ends. It's the machine's by default.
- ADMIN_EMAIL and ADMIN_PASSWORD add an admin. Use an address that's yours, since its mail can reset the password. If no admin can sign in, a new address adds another.
- SMTP is the mail relay's HOST:PORT, and SMTP_LOGIN is user:password@HOST if it needs a login. MAIL_FROM is the sender's address, and SITE_URL is where a mail's links lead.
