# Notes

## Rules that always hold

### Who may see and do what
- **A visitor** can join or sign in, and sees nothing else.
- **A business** sees the events, their sponsors' names, whether its own trade is still open, and its own offers and statements. It makes, changes and withdraws only its own offers.
- **A fundraiser,** whom the brief also calls staff, sees every offer and statement, and the report. Only fundraisers post, edit and cancel events, decide on offers, keep and merge the trades, correct businesses, and change statements. They can invite and disable businesses' accounts.
- **An admin** is a fundraiser who also gives out roles.
- No account is both a business and a fundraiser.
- Businesses never see one another's amounts, entries or balances, nor a total or a recommendation that's made from them. Nor do they see why an offer was declined, an entry's note, or who recorded it.

### Offers and decisions
- An exclusive sponsor never shares an event with another from its trade, even if two fundraisers accept at once. An exclusive offer never pushes out a sponsor, who has to be released first.
- An offer has an ordinary amount, an exclusive one, or both, and then the exclusive one is larger. Nobody but the business sets them, and nobody changes an offer while it's accepted.
- A sponsor has an offer that isn't declined, with the kind of amount that was accepted. A fundraiser never accepts an amount that they haven't been shown.
- For every trade, the app recommends the greater of the best exclusive offer and the sum of the ordinary ones, and the ordinary sponsors on a tie. A business's own ordinary amount counts toward the sum that its exclusive one has to beat.
- What was passed up is on record for just the trades that have a sponsor at that event. Declining an offer as "Not this time" never changes it.
- Once an event is over or canceled, it never reopens, whatever the time zone becomes. Its details, offers, sponsors, comparisons and figures in the report never change, apart from "Not collected". Each offer keeps its status, and stays under the trade that it was in, through any correction or merge.

### Trades
- Each business belongs to one trade. Only a fundraiser can change that, by a correction or a merge, and not while the business sponsors an upcoming event.
- A trade is in use while a business is in it, or any offer is listed under it. It can then be renamed, but stays on the list.
- A merge happens whole or not at all, even if two fundraisers act at once, and is never undone. It never loses an offer, or changes an amount or a statement. No business is in a trade that was merged away, and nobody can choose one.

### Money
- A business's refunds for an event never add up to more than its payments, even if two fundraisers act at once.
- No entry is ever lost, counted twice, or changed except by voiding, whatever happens to the offer, the business or the event. Voiding is final, and nothing is recorded or voided in a closed statement.
- What we hold never moves between events or businesses, and one business's debt never offsets another's refund.
- Recording, voiding, closing and reopening are refused if the statement has had any of those since the fundraiser began, even their own that was still saving, or if what's due has changed. So a closing always has the outcome and amount that its question named.
- Money never blocks a decision, a withdrawal or a corrected trade, and never affects the recommendation.

## Other rules

### Events and businesses
- An event is over at the midnight after its date, in the server's time zone. It can't be posted for, or moved to, a day that has passed. Its goal is optional, and businesses can see it.
- Canceling an event can't be undone. Events and businesses are never deleted.
- One account speaks for one business. No two businesses or trades have the same name, ignoring case, and only a fundraiser can rename one. A past event shows them under the names that they have today.
- A server that starts with no trades adds some common ones. If it finds an account that's both a business and a fundraiser, it makes that only a business, and logs it.

### Offers and decisions
- A business has at most one offer for an event. An amount is in whole US dollars, from $1 to $100,000,000.
- A trade with an exclusive sponsor takes no new or revised offers, and keeps those that it has shut out, which are waiting again if that sponsor is released. One with ordinary sponsors takes no new exclusive amounts, though an offer with only an exclusive amount still shows as waiting.
- The comparison counts every offer that hasn't been withdrawn or declined, including those already accepted. At upcoming events, fundraisers see a disabled account's offer marked "Account disabled".
- Of two equal exclusive offers, the earlier is recommended, and revising an offer counts as making it anew. If both came in the same millisecond, the account that joined first is.
- A fundraiser who goes against the recommendation is told what that costs, and asked to confirm. While an event is upcoming, a recommendation that needs a sponsor to be released first says so. An exclusive sponsor who matches the best exclusive offer needn't be.
- Any decision is refused if an offer in that trade has changed since the fundraiser saw it. While one is saving, that trade's other buttons show that they're unavailable.
- Declining takes a reason. "Not this time" is for a real offer that's being passed over, and "Not suitable" for a prank, or a business that the charity wouldn't take. One that was declined before there were reasons is "Not suitable". To change a reason, reconsider the offer first.
- An offer is waiting again once it's released, or, if it was declined, once it's reconsidered or revised.
- An offer's buttons are whole at every width from 320 to 1,920 pixels, and the report's "Not collected" is in view at any width, with no scrolling sideways.

### The report
- It counts each trade at an event that has a sponsor, and had an exclusive offer when the first was accepted, unless the event was canceled. For that, and for what was passed up, "Not this time" offers count just as waiting ones do, and "Not suitable" ones never do.
- "Raised" means accepted. "Not collected" is what a decision's sponsors owe or had written off, even before the event.

### Correcting and merging trades
- A business's offers for upcoming events move with it to its new trade. A merge moves each of the duplicate's businesses, even one whose account is disabled. A trade with no businesses can be merged, but no trade into itself.
- A merge's confirmation names both trades, and says how many businesses will move and that it can't be undone. It's refused if either trade has since been renamed, removed or merged away, or a business has joined or left the duplicate, even if that was then changed back. If a sponsor is in the way, the refusal names it and its event.
- A duplicate that still has past offers is listed apart, under "Merged", where it can only be renamed, and its name stays taken until it is. Any other leaves the list, and its name is free for a new trade.

### Statements
- A business has a statement for each event. Its accepted amount is due while it's a sponsor and the event isn't canceled, and otherwise nothing is. We hold its payments less its refunds, leaving out those that are void.
- A statement says "Owes" or "To refund", with the difference, or "Settled". What's owed is overdue once the event is over.
- An entry is a payment or a refund, with an amount, a date no later than today, an optional note of up to 200 characters, and who recorded it. It can be recorded even after the event is over or canceled. Entries are listed in the order that they were recorded, and a void one is struck through.
- A payment can be for any business with an offer, even a declined one, or an earlier entry at that event, even a void one. One above what's owed needs confirming. A refund can't exceed what's to refund. A refused form keeps what was typed, and its next press goes by the new figures.
- Once an event is over or canceled, an unsettled statement can be closed, and reopened. While it's closed, what was owed is "Written off" and isn't overdue, and what was to refund is "Kept as a gift".
- The confirmations for Release and Cancel event say how much will then be to refund, if anything, as of when they're asked. For Cancel event, that includes what was already to refund.
- A statement is listed if it has something due or any entry. Its business sees it as it stands, even after withdrawing. Its event lists it by business name, with totals for Received (all that we hold), Owed and To refund, where a closed one counts only toward Received.
- The Money screen lists each statement that's neither settled nor closed, by event date and then business name.

### Mail
- A business is mailed when a decision, a correction or a merge changes where its offer for an upcoming event stands, and when a fundraiser cancels the event or moves it to another day.
- That includes being told once that only an ordinary amount can now be accepted, if it offered none, and again if its trade reopens or it's moved to one that's open.
- It's mailed once for each entry that's recorded or voided, even if the event is past or its offer is withdrawn, but not for a closing or a reopening.
- Each mail has a link, and none has an amount. A disabled account gets none.
- A held-up mail about an offer says where it stands when it's sent, and is dropped if it has been withdrawn. One that the relay can't take for three days is given up, and only the log says so.
