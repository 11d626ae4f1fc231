# Notes

## Rules that always hold

### Who may see and do what
- **A visitor** can join or sign in, and sees nothing else.
- **A business** sees the events, their accepted sponsors' names, whether its own trade is still open, and its own offers and statements. It makes, changes and withdraws only its own offers.
- **A fundraiser** is what the brief also calls staff. Each posts, edits and cancels events, sees every offer and the report, accepts or declines offers for any event, releases sponsors, keeps the list of trades, merges one into another, and corrects a business's trade. Only they record and void entries, and close and reopen statements. They can invite and disable businesses' accounts.
- **An admin** is a fundraiser who also gives out roles.

### Exclusivity
- An exclusive sponsor never shares an event with another from its trade, even if two fundraisers accept at once.
- An exclusive offer never pushes out sponsors who were already accepted. A fundraiser has to release each of them first.
- Each business belongs to one trade. Only a fundraiser can change that, and not while the business sponsors an event that's still to come.

### Trades
- A trade is in use while a business is in it, or any offer is listed under it. It can then be renamed, but stays on the list.
- A merge happens whole or not at all, even if two fundraisers act at once.
- A merge never loses an offer, or changes an amount or a statement.
- A merge is never undone. No business is in a trade that was merged away, and nobody can choose it, whether registering, correcting or merging.

### Offers
- An offer has an ordinary amount, an exclusive amount, or both. If it has both, the exclusive one is larger.
- Nobody but the business sets its amounts, and nobody changes an offer once it's accepted.
- A sponsor has an offer that isn't declined, with the kind of amount that was accepted.
- A fundraiser never accepts an amount that they haven't been shown.
- An event's details, offers, sponsors, comparisons and figures in the report never change once it's over or canceled, apart from "Not collected". Each offer stays under the trade that it was in then, with the same status.
- An event that's over never reopens or changes, whatever the time zone becomes.

### The recommendation
- For every trade, the app compares the best exclusive offer with the sum of the ordinary ones, and recommends the greater.
- If a business offers both amounts, its ordinary one counts toward the sum that its exclusive one has to beat.
- When the totals tie, it recommends the ordinary sponsors.
- What was passed up is on record for just the trades that have a sponsor at that event.
- Declining an offer as "Not this time" never changes what the report says was passed up.

### Money
- A business's refunds for an event never add up to more than its payments, even if two fundraisers act at once.
- No entry is ever lost, counted twice, or changed except by voiding, whatever happens to the offer, the business or the event. Voiding is final.
- What we hold never moves between events or businesses, and one business's debt never offsets another's refund.
- No payment or refund is recorded over an entry that its fundraiser hadn't seen.
- A statement is only ever closed with the outcome and amount that its question named.
- Nothing is recorded or voided in a closed statement.
- Money never blocks a decision, a withdrawal or a corrected trade, and never affects the recommendation.

### Privacy
- Businesses never see one another's amounts, entries or balances, nor a total or a recommendation that's made from them.
- Businesses never see why an offer was declined, an entry's note, or who recorded it.
- No account is both a business and a fundraiser.

## Other rules
- An event is over at the midnight after its date, in the server's time zone. It can't be posted for, or moved to, a day that has passed.
- At a start, each event that's still upcoming ends at the midnight after its date in the server's present zone, and so is over at once if that has passed. One that was already over, or canceled, stays so. Nothing else about an event changes, and nobody is mailed.
- Canceling an event can't be undone. Events and businesses are never deleted.
- Money is in whole US dollars. An event's goal is optional, and businesses can see it.
- A server that starts with no trades adds some common ones. No two trades have the same name, ignoring case.
- Anyone may join, register a business and bid, with no check beforehand. Fundraisers check a business's trade by eye, and correct it if it's wrong.
- A fundraiser who is demoted may register a business at once, and bid.
- A server that starts with an account that's both a business and a fundraiser makes it only a business, and logs that.
- One account speaks for one business. No two businesses have the same name, and only a fundraiser can change one's name.
- A business has at most one offer for an event. An amount is from $1 to $100,000,000.
- A decision is refused if any offer in that trade has changed since the fundraiser saw it. That includes Decline, so a business that keeps revising holds up its trade until its account is disabled.
- Accept, Decline, Release and Reconsider are each whole, without scrolling sideways, at every width from 320 to 1,920 pixels.
- While a decision is saving, that trade's other buttons show that they're unavailable.
- When a business's trade is corrected, its offers for upcoming events move with it. A past event shows businesses and trades under the names that they have today.
- Of two equal exclusive offers, the earlier is recommended. Revising an offer counts as making it anew. If both came in the same millisecond, the account that joined first is.
- The comparison counts every offer that hasn't been withdrawn, or declined for either reason, including those already accepted.
- A fundraiser needn't follow the recommendation. They're told what going against it costs, and asked to confirm.
- While an event is upcoming, a recommendation that needs a sponsor to be released first says so. An exclusive sponsor who matches the best exclusive offer needn't be.
- Declining an offer takes a reason. "Not this time" is for a real offer that's being passed over, and "Not suitable" for a prank, or a business that the charity wouldn't take. One that was declined before there were reasons is "Not suitable". To change a reason, reconsider the offer first.
- A declined offer is waiting again, with no reason, once a fundraiser reconsiders it or the business revises it. A released sponsor's is waiting again too.
- Offers that an exclusive deal has shut out are kept, and are waiting again if that sponsor is released.
- Disabling an account leaves its offers standing, for a fundraiser to accept or decline. They still count, and at upcoming events fundraisers see them marked "Account disabled".
- An offer with only an exclusive amount still shows as waiting once its trade has an ordinary sponsor. When a decision or a corrected trade leaves it so, its business is mailed once, that only an ordinary amount can now be accepted and that it may change its offer. It's mailed again if the trade reopens, or it's moved to one that's open.
- A trade with an exclusive sponsor takes no new or revised offers. One with ordinary sponsors takes no new exclusive amounts.
- The report counts each trade at an event that has a sponsor, and had an exclusive offer when the first was accepted, unless the event was canceled. For that, and for what was passed up, "Not this time" offers count just as waiting ones do, and "Not suitable" ones never do. The figure is fixed then, until the trade's last sponsor is released.
- "Raised" means accepted. The app keeps a record of payments, but moves no money.
- A business is mailed when a fundraiser's decision, or a correction of its trade, changes where its offer for an upcoming event stands, and when the event is canceled or moves to another day. No mail has an amount in it. One about an offer that's held up says where the offer stands when it's sent, and is dropped if the offer has been withdrawn. Any that the relay refuses, or can't take for three days, is given up, and only the log says so.

### Merging
- A merge moves each of the duplicate's businesses to the kept trade, even one whose account is disabled. Their offers move, and they're mailed, just as for a corrected trade. A trade with no businesses can be merged, but no trade into itself.
- The confirmation names both trades, and says how many businesses will move and that it can't be undone. The merge is refused if either trade has since been renamed, removed or merged away, or a business has joined or left the duplicate, even if that was then changed back. A business that joins or leaves the kept trade doesn't stop it, and nor does a change to an offer.
- A merge is refused while any of the duplicate's businesses sponsors an upcoming event, and the refusal names one of them and its event.
- Offers for events that are over or canceled stay under the duplicate, and so do their lines in the report. If it has any, the Trades screen lists it apart, under "Merged", where it can only be renamed, and its name stays taken until it is. Otherwise it leaves the list, and its name is free for a new trade.

### Statements
- A business has a statement for each event. Its accepted amount is due while it's a sponsor and the event isn't canceled, and otherwise nothing is. We hold its payments less its refunds, leaving out those that are void.
- A statement says "Owes" or "To refund", with the difference, or "Settled". What's owed is overdue once the event is over. Sponsors from before there were statements start out owing in full.
- An entry is a payment or a refund, with an amount, a date no later than today in the server's time zone, an optional note of up to 200 characters, and who recorded it. It can be recorded even after the event is over or canceled. Entries are listed in the order that they were recorded.
- A payment can be for any business with an offer, even a declined one, or an earlier entry at that event, even a void one. One above what's owed needs confirming. A refund can't exceed what's to refund.
- A void entry stays listed, struck through. Voiding is refused if refunds would then exceed payments.
- Once an event is over or canceled, an unsettled statement can be closed, and reopened. While it's closed, what was owed is "Written off" and isn't overdue, and what was to refund is "Kept as a gift".
- Recording, voiding, closing and reopening are each refused if the statement has had any of those that the fundraiser hadn't seen when they began, or if what's due is no longer what they saw. Even their own counts, if it was still saving. A refused form keeps what was typed, and its next press goes by the new figures. Becoming overdue doesn't count as a change.
- The confirmations for Release and Cancel event say how much will then be to refund, if anything. For Cancel event, that includes what was already to refund. It's the figure from when the question was asked, and a payment that comes meanwhile doesn't stop the decision.
- An event lists the statements with something due or any entry, by business name, with totals for Received (all that we hold), Owed and To refund. Closed statements count only toward Received.
- The Money screen is for fundraisers. It lists each statement that's neither settled nor closed, by event date and then business name.
- "Not collected" in the report is what a decision's sponsors owe or had written off, even before the event. One that has overpaid doesn't make up for another. It can be read without scrolling sideways, however wide the screen is.
- A business sees each statement of its own that has something due or any entry, including that it's overdue, written off or kept as a gift, even after withdrawing.
- A business is mailed once for each entry that's recorded or voided, with a link and no amount, even if the event is past or its offer is withdrawn. Closing and reopening send no mail. As with other mail, a disabled account gets none.
