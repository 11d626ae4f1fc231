# The Only Bakery Sponsor

This is a sponsorship board for a charity. Fundraisers post events, and businesses offer to sponsor them. A business can offer an ordinary amount, a larger one to be the only sponsor from its trade, or both. For each trade, the app compares the best exclusive offer with the ordinary ones added up, and recommends the greater. Businesses never see one another's amounts.

## Try it
You need Stet, and Node 22.15 or later. Start the server from this folder, and leave it running.

    ADMIN_EMAIL=you@example.com ADMIN_PASSWORD=a-long-password stet run --watch

Open http://127.0.0.1:8081. You'll play a fundraiser and two bakeries in turn.

1. **Post an event.** Sign in as `you@example.com`, with `a-long-password`. Press "Post an event". Enter the title `Fair`, tomorrow's date and the place `Town Hall`, and press "Post event". Then sign out.
2. **Join as a bakery.** Press "Create an account". Enter `rye@example.com`, the name `Rye` and the password `rye-password`, and press "Join". The server prints its mail instead of sending it, so copy the code from your terminal, and press "Join" again. Enter the business name `Rye`, choose the trade Baking, and press "Register".
3. **Make an offer.** Open the Fair. Enter an ordinary amount of `300` and an exclusive amount of `700`, and press "Send offer". Then sign out.
4. **Make a rival offer.** Repeat steps 2 and 3 as `bun@example.com`, with the name `Bun` in both places. Offer only an ordinary amount, of `250`.
5. **Read the recommendation.** Sign in as `you@example.com` again, and open the Fair. Baking's card sets Rye's exclusive $700 against $550 of ordinary offers, and says "Recommended: the best exclusive offer, which raises $150 more."
6. **Accept it.** Press "Make Rye the only one", and then "Yes, accept". Rye is now marked "Exclusive sponsor" and Bun "Trade taken", and your terminal shows a mail to each.

## Other jobs
- **To see whether exclusivity has paid,** open "Does it pay?", which sets what each decision raised against what it passed up.
- **To record a payment or a refund,** choose the business under Money at the foot of its event's page. The Money screen lists all that's still owed or to refund. The app keeps this record, but moves no money.
- **To add a fundraiser,** invite them under People as an admin. Anyone else who joins is a business, and can make offers with no check beforehand. Admins can demote or disable each other.
- **When a fundraiser leaves,** disable them under People. One who is only demoted may register a business at once, and bid against amounts that they've read.
- **If two trades are really one,** open Businesses, press "Edit the trades", and choose "Merge into…" beside the duplicate. That can't be undone, and it's refused while any of the duplicate's businesses sponsors an upcoming event.

## What's proved, and what's only tested
`stet prove` proves the rules in bold about the server. It takes the word of Stet's libraries for how the store works, and assumes that the clock isn't set back past an event's end.

- **An exclusive sponsor never shares an event with another from its trade.** Nothing checks that a business chose its true trade.
- **The recommendation is the greater side of a trade's offers that aren't declined, and the ordinary side on a tie.**
- **Nobody but a business sets its amounts, and only a fundraiser accepts an offer, which then can't change unless it's released.**
- **An acceptance is refused unless the trade's offers match a fingerprint that the page sends back.** That this catches every change since the fundraiser looked is only tested.
- **Once an event is over or canceled, its details, offers and sponsors are fixed.** That posting or editing it sets the right end is only tested.
- **A merge moves just the duplicate's businesses, and changes no amount, sponsor or statement.**
- **A statement's figures agree with the accepted amount and the entries. No entry is lost, or changed except by voiding, and refunds never exceed payments.**
- **What the server tells a business about the events, or when it makes, changes or withdraws an offer, doesn't depend on a rival's amounts or payments, or on why an offer was declined.** That no other route gives those away is only tested, and nothing is proved about timing.

The server also checks on every change that a business's account doesn't become a fundraiser. The code has narrower claims besides these.

The proofs don't show that a fair request is granted, and they say nothing about the page. Those are only tested. So are who gets a mail and when, the report's totals and verdict, and what happens through races, crashes, lost replies and upgrades. `stet test --scripts` plays the real server and page for several people at once, measures screens in Chromium, and compares generated runs with a plain model.

## Limits, and what to do about them
- **A prank can stay in the report,** since what was passed up is fixed when a trade's first sponsor is accepted. Decline it as "Not suitable" before then. Otherwise decline it, release all that trade's sponsors and accept them again before the event ends, which mails them.
- **So can an offer from the wrong trade.** Once corrected, it can be passed up in one trade and raised in the other. Correct it first, or else release the old trade's sponsors and accept them again in the same way.
- **A rival can get around an exclusive deal by registering in another trade.** Check a business's trade before you accept it. If it's too late for that, release it and correct it under Businesses.
- **A business that keeps revising its offer holds up its trade,** since each revision gets a decision there refused. Disable it under People. Its offer still counts until it's declined.
- **Duplicate trades that each have a sponsor of an upcoming event can't be merged either way,** and an exclusive deal in one doesn't cover the other. Release one trade's sponsors and then merge, or wait until their events are over.
- **Names that look alike can count as different,** as with a doubled or invisible space. Tell such businesses apart by their email under Businesses, and rename one there. Merge such trades.
- **An event can't be canceled once its day has ended,** so cancel one that's called off before midnight. After that its sponsors are overdue, and one that paid in full has nothing to refund. Close each statement to write off what's owed, first voiding any payment that you've given back. The report still counts the event.
- **Setting the server's clock back past an event's end reopens it.** Have whoever runs the server put its clock right, and leave that event alone meanwhile.
- **A mail that the relay refuses is dropped, and only the server's log says so.** If a sponsor has to know, write to its address under Businesses.
- **A business that's accepted while its account is disabled is never mailed about it,** but owes the amount. Enable it first, or tell it yourself.
- **A business can't be handed to another account.** If its contact leaves, whoever gets their mail can reset the password. Otherwise rename and disable the old business, so that a new account can register its name. Its offers and statements stay with the old one.

## Putting it online
Stet's pages are experimental, and `stet doc KNOWN.pages` lists their known bugs.

For a hosting service, run `stet release --verify --target x86_64-linux-gnu` and then `stet deploy docker`, which adds a Dockerfile and out/backup. Ship everything in out/, and give it these settings. `stet doc DEPLOY BACKUPS` has the rest.
- HOST=0.0.0.0 serves other machines, and PORT is 8080 by default. HOSTS lists the names that people call it by, separated by commas, such as sponsors.example.com. The server refuses any other, apart from an address or a local name such as localhost.
- STET_BEHIND_PROXY=https says that a proxy in front of it handles TLS. With no proxy, as on a local network, set it to `none`. Passwords and cookies then travel unencrypted.
- DATA is the folder that it saves in, which has to be on a disk that lasts. After the first start, set DATA_THERE=1, so that it won't start empty if that disk is missing. Back it up with `out/backup --from FOLDER --to NEW_FOLDER`, and never with cp. Take a backup before you upgrade, too. A release from before there were merges, statements or reasons for declining may refuse data that a later one has saved.
- TZ is the charity's time zone, such as America/Chicago, which decides when an event's day ends, and the latest date that an entry can have. It's the machine's by default. After a restart with a new TZ, each upcoming event ends at that zone's midnight, which is at once if that has passed. Correcting TZ never reopens an event, so check it before you restart.
- ADMIN_EMAIL and ADMIN_PASSWORD add an admin. Use an address that's yours, since its mail can reset the password. If no admin can sign in, a new address adds another.
- SMTP is the mail relay's HOST:PORT, and SMTP_LOGIN is user:password@HOST if it needs a login. MAIL_FROM is the sender's address, and SITE_URL is where a mail's links lead.

## Changing the code
AGENTS.md says where things are, and NOTES.md has the rules in full.

The page uses Stet's look, data_table, dialog, tabs, toasts, combobox, icons and avatar. The bars are drawn by hand, since there's no part for charts. Trades are picked with a plain select, which suits a short list. A statement's entries are a plain list, since they keep their order and have no columns. It leaves out menus and tooltips, since every button fits in view with its label.
