# Reviews

## 2027-01-08, of 91327cb

### What I tried
I read the server, the page and the claims. Then I ran the built server, over HTTP and in Chromium, and played scenes for what needs a simulated clock or network. Apart from the two bugs below, all of this did what the notes say:
- **Strangers:** a visitor and a business calling the fundraisers' queries, and inviting or promoting an account that has a business.
- **Two at once, repeats and restarts:** 60 races between rival acceptances, and four callers recording and retrying payments through four kills. All 402 payments were saved and mailed once. A store that was cut short was refused at the start.
- **Changes during a question:** an offer lowered, or withdrawn and made again, while Accept was being confirmed, with a slow save, a lost reply, a hidden tab or an ended session. Also a merge while "Correct a business" was open.
- **Odd input:** amounts such as `1,000`, `1.000` and `12.50`, dates up to 9999, and titles with line breaks, markup or a NUL. A relay that refused some addresses held up no other mail.
- **Size and layout:** 600 businesses with 24,000 offers, a merge of 300 of them at phone width, and "Not collected" at 18 widths from 320 to 1,920 pixels.

### Bugs, worst first

**1. Closing a statement can write off, or keep as a gift, an amount that its question didn't name.**
- **Input:** The event is over. Rye's $700 was accepted and it has paid $600. On a slow connection (I used 2.5 s of latency in Chromium), void that payment, and press "Close statement" before the void's answer comes. The question says "$100 will be written off." Wait a few seconds, and press "Yes, close it".
- **Right answer:** It's refused, or asked again with the new figure. NOTES.md says that closing is refused if the statement has had a recording or a voiding since the fundraiser saw it.
- **What it did:** The question still said $100, and the statement was closed as "Written off $700", with no warning.
- **It also misses another fundraiser's change.** In a scene, Rye has paid $100 of $700. One fundraiser voids that, with `:lost_reply(2)`, and presses "Close statement", which says "$600 will be written off." A second records a payment of $1,000. After 20 s the first confirms. The statement was closed as "Kept as a gift $300", so a refund that Rye was due left the Money screen, though nobody chose to keep it.

**2. After TZ is changed, events that were already posted end at the old zone's midnight.**
- **Input:** Start with TZ=UTC0, as on a host where it hasn't been set yet. Post an event for 2027-03-03, and accept Rye's $700. Restart with TZ=CST6, and look at 18:01 on March 3 in that zone (I used a scene).
- **Right answer:** The event is upcoming for six more hours. NOTES.md says that it's over "at the midnight after its date, in the server's time zone", and README.md that TZ "decides when an event's day ends". Neither says that it has to be set before posting.
- **What it did:** The event was over on its own evening, after which nothing about it can change. Rye's statement was "Overdue", while the same reply gave today as March 3.
- **The other way,** on the built server: post an event for January 8 under UTC, and restart at 16:00 UTC with TZ=Pacific/Auckland. It was January 9 there, but the event was still upcoming, and an offer was accepted. A change to just its title was refused with "That date has already passed."

### For the owner to decide
I saw each of these. They follow the notes, or a gap that README.md names, but could hurt someone.
- **A prank can stay in the report.** If a $100,000,000 exclusive offer is still waiting when its trade's first ordinary sponsor is accepted, that's what was passed up, even once it's declined as "Not suitable". The only cure is to release and accept the trade's sponsors again before the event ends, which mails them.
- **Two duplicate trades that each have a sponsor of an upcoming event can't be merged either way.** Meanwhile an exclusive sponsor in Patisserie shares its event with one in Baking. This is the open question in NOTES.md.
- **A rival can step around an exclusive deal by registering in another trade.** "Sly Bakery", in Law, was accepted beside Baking's exclusive sponsor. Only a fundraiser's eye stops that.
- **Names that look the same count as different.** A stranger can register "Rye Smile" again with two spaces in it, or with a zero-width one. An event's card then shows two bidders of the same name, with no contact to tell them apart. "Real estate" can be added twice in the same way.
- **A demoted fundraiser can register a business at once,** having just read every offer.
- **Setting the server's clock back past an event's end reopens it.** An exclusive sponsor whose trade was corrected in between then shared the event with a sponsor from its new trade.
- **A mail that the relay refuses is dropped, and only the log says so.** No fundraiser learns that a sponsor wasn't told of its acceptance.

## 2027-01-08, a second review, of 723dbd8

### What I tried
The code is the same as in the review above, so I looked where that one didn't. I used the built server, over HTTP and in Chromium, and scenes. Apart from the three bugs below, all of this did what the notes say:
- **The forms in Chromium:** joining, registering, offering, posting, inviting, renaming, correcting, merging and paying. Also one offer or event edited in two places, and amounts typed in eight locales.
- **Accounts:** two admins demoting or disabling each other at once (130 races), inviting someone twice, a disabled invitation, a demotion with the offers on screen, and ADMIN_EMAIL set to a business's address.
- **Other ways to an amount:** Back and kept typing on a shared browser, the pages that the server draws, a business adding a fundraiser's queries to its own request, and a request from another site.
- **Trouble during a question:** an offer lowered while Accept waited for 15 minutes, went offline, outlasted a restart or followed an uncertain save. Also a payment pressed again after its replies were lost.
- **Time and mail:** screens left open over midnight, a midnight that daylight saving skips, and 20 mails through a relay that was down for 65 hours.
- **Upgrading and size:** data and queued mail from a build of 2fe4fc1, which was killed and replaced by today's. Also 3,000 events, and 150 offers in one card.

I couldn't try the Dockerfile, out/backup or `--verify`, since this toolchain lacks the extra tools that they need.

### Bugs, worst first

**1. A payment can be counted twice, if its form is opened while the fundraiser's own Void is saving.** This is like the first bug above, but mending "Close statement" alone would leave it.
- **Input:** Rye's $700 was accepted, and it has a payment of $30. In a scene, Fay voids that with `:lost_reply(2)`, presses "Record a payment" at once, and types 300. Another fundraiser then records the same $300. After 20 s, Fay presses "Save payment".
- **Right answer:** It's refused, as it is when no reply is lost. NOTES.md says that recording is refused if the statement has had a recording since the fundraiser saw it.
- **What it did:** It saved the payment with no warning, and Received was $600. I only saw this with lost replies. With a connection that was just slow, it was refused.

**2. After a payment is confirmed and saved, the page says that it may not have been saved.**
- **Input:** Rye has a waiting offer. On its statement, record a payment of 100 with the note "Check 1042", and press "Yes, record it". It takes no fault or second person. $750 against an accepted $700 does the same.
- **Right answer:** The entry is listed with no warning, as it is for a payment that needs no confirming.
- **What it did:** It saved and listed the entry, and showed "This page has changed, and your text may not have been saved. You had typed: “100 Check 1042”". That happened for each confirmed payment that I tried. A fundraiser who believes it will enter the payment again.
- **It also shows where there's nothing to save.** On an event's page, type "ry" in "Record a payment from another business", and pick Rye. Its statement opens with the same notice, about "ry".

**3. On a screen 1,024 pixels wide, such as a tablet on its side, an offer's last button is cut off.**
- **Input:** As a fundraiser, open an upcoming event at 1,024 by 768. Mine had two offers, from Rye Smile ($300 or $700) and Bun ($250).
- **Right answer:** Decline is in view, as it is at 1,023 and 1,080 pixels. README.md says that "every button fits in view with its label", and the ticket had the same fault mended in the report.
- **What it did:** Only the "D" of Decline showed, and the rest took scrolling the table sideways. It was still cut at 1,060 pixels. Release and Reconsider are in the same column.

### For the owner to decide
I saw each of these. They follow the notes, but could hurt someone.
- **An event that's called off on the day can't be put right the next morning.** After midnight it can't be canceled, so its sponsors are overdue. A refund to one that paid in full is refused, since nothing is "to refund".
- **An offer from the wrong trade stays in that trade's line of the report.** Sue, a lawyer registered in Baking, offered an exclusive $5,000, and Bun's ordinary $200 was accepted. Sue was then corrected to Law and accepted there. The report had the same $5,000 as raised in Law and as passed up in Baking.
- **A business that's accepted while its account is disabled is never mailed,** even once it's enabled again. It owes the amount all the same.
- **A business can't be handed to another account,** as when its contact leaves. Nothing changes an account's address, and a new account is refused the business's name until the old one is renamed. Its offers and statements stay with the old account.
