# Reviews

## 2027-01-08, of 91327cb

### What I tried
I read the server, the page and the claims. Then I ran the built server, over HTTP and in Chromium, and played scenes for what needs a simulated clock or network. Apart from the two bugs below, all of this did what the notes say:
- **Strangers:** a visitor and a business calling the fundraisers' queries, and inviting or promoting an account that has a business.
- **Two at once, repeats and restarts:** 60 races between rival acceptances, and four callers recording and retrying payments through four kills. All 402 payments were saved and mailed once. A store that was cut short was refused at the start.
- **Changes during a question:** an offer lowered, or withdrawn and made again, while Accept was being confirmed, with a slow save, a lost reply, a hidden tab or an ended session. Also a merge while "Correct a business" was open.
- **Odd input:** amounts such as `1,000`, `1.000` and `12.50`, dates up to 9999, and titles with line breaks, markup or a NUL. A relay that refused some addresses held up no other mail.
- **Size and layout:** 600 businesses with 24,000 offers, a merge of 300 of them at phone width, and "Not collected" at 18 widths from 320 to 1,920 pixels.

### Bugs, worst first

**1. Closing a statement can write off, or keep as a gift, an amount that its question didn't name.**
- **Input:** The event is over. Rye's $700 was accepted and it has paid $600. On a slow connection (I used 2.5 s of latency in Chromium), void that payment, and press "Close statement" before the void's answer comes. The question says "$100 will be written off." Wait a few seconds, and press "Yes, close it".
- **Right answer:** It's refused, or asked again with the new figure. NOTES.md says that closing is refused if the statement has had a recording or a voiding since the fundraiser saw it.
- **What it did:** The question still said $100, and the statement was closed as "Written off $700", with no warning.
- **It also misses another fundraiser's change.** In a scene, Rye has paid $100 of $700. One fundraiser voids that, with `:lost_reply(2)`, and presses "Close statement", which says "$600 will be written off." A second records a payment of $1,000. After 20 s the first confirms. The statement was closed as "Kept as a gift $300", so a refund that Rye was due left the Money screen, though nobody chose to keep it.

**2. After TZ is changed, events that were already posted end at the old zone's midnight.**
- **Input:** Start with TZ=UTC0, as on a host where it hasn't been set yet. Post an event for 2027-03-03, and accept Rye's $700. Restart with TZ=CST6, and look at 18:01 on March 3 in that zone (I used a scene).
- **Right answer:** The event is upcoming for six more hours. NOTES.md says that it's over "at the midnight after its date, in the server's time zone", and README.md that TZ "decides when an event's day ends". Neither says that it has to be set before posting.
- **What it did:** The event was over on its own evening, after which nothing about it can change. Rye's statement was "Overdue", while the same reply gave today as March 3.
- **The other way,** on the built server: post an event for January 8 under UTC, and restart at 16:00 UTC with TZ=Pacific/Auckland. It was January 9 there, but the event was still upcoming, and an offer was accepted. A change to just its title was refused with "That date has already passed."

### For the owner to decide
I saw each of these. They follow the notes, or a gap that README.md names, but could hurt someone.
- **A prank can stay in the report.** If a $100,000,000 exclusive offer is still waiting when its trade's first ordinary sponsor is accepted, that's what was passed up, even once it's declined as "Not suitable". The only cure is to release and accept the trade's sponsors again before the event ends, which mails them.
- **Two duplicate trades that each have a sponsor of an upcoming event can't be merged either way.** Meanwhile an exclusive sponsor in Patisserie shares its event with one in Baking. This is the open question in NOTES.md.
- **A rival can step around an exclusive deal by registering in another trade.** "Sly Bakery", in Law, was accepted beside Baking's exclusive sponsor. Only a fundraiser's eye stops that.
- **Names that look the same count as different.** A stranger can register "Rye Smile" again with two spaces in it, or with a zero-width one. An event's card then shows two bidders of the same name, with no contact to tell them apart. "Real estate" can be added twice in the same way.
- **A demoted fundraiser can register a business at once,** having just read every offer.
- **Setting the server's clock back past an event's end reopens it.** An exclusive sponsor whose trade was corrected in between then shared the event with a sponsor from its new trade.
- **A mail that the relay refuses is dropped, and only the log says so.** No fundraiser learns that a sponsor wasn't told of its acceptance.
