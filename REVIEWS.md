# Reviews

## 2027-01-08, at 26c1ce3

**Tried.** On the built server: strangers, an admin and a fellow member on someone's request; twenty asks, answers and check-ins at once; odd text, addresses, dates and time zones; and a kill with 265 emails queued, which all arrived once. Its relay refused, hung or hung up at each step, for everyone or for one address. In scenes: double presses, lost replies, forms left open over midnight, an offer edited in two places, two covers at once and then a restart, disabled accounts, outages of days, and a phone's screen. I found no way to see or change what isn't yours, to overspend, or to miscount a streak, and no bug in the emails about pauses.

### Bugs, worst first
Each begins with Ann, Bo and Cy in a circle in UTC, all checked in on March 1 to 7, so each has one spare day.

1. **A spare day is spent in vain, with no warning, because a disabled account's days are counted.**
   - Input: Cy misses March 8. On March 9 an admin disables Bo, Ann covers Cy, and only Cy checks in. On March 10 Cy opens the board and covers Bo.
   - Right answer: the board says that yesterday can't be rescued, and Cy is warned. There are two misses, and only Cy's one day can be given, since Bo can't sign in and no offer of his would work. NOTES.md: "The giver is warned first if their cover can't save the day."
   - What it did: it said "Yesterday can be rescued. There are enough spare days", and told Cy "This helps". His day was spent. The board then still said that there were enough, though nobody who could sign in had one.
2. **An offer's email, or a nudge's, is sent again and again if the relay takes it and doesn't confirm.**
   - Input: Bo has an offer, and Cy misses March 8. From 18:00 to 18:10 on March 9 the relay hangs up after taking each whole email. Or, with such a relay, Bo nudges Ann once.
   - Right answer: one email. NOTES.md says that Bo "gets one email", and README.md allows a second only if the server stops.
   - What it did: Bo was sent 11 copies, under one message id, which some mailboxes would hide. Ann was sent 9 in five minutes, each with a different id. The last ticket said that nudges stay as they are, so that half is the owner's call.
3. **The email that says an offer was used is lost if mail is down for over three days.**
   - Input: Bo has an offer, and Cy misses March 8. Mail is down from before 18:00 on March 9 until 18:00 on March 13.
   - Right answer: Bo gets it then. NOTES.md sets no limit: "If it's held up, it's still sent on a later day."
   - What it did: his day was spent, and no email came. After an outage of two days, it did come.

### For the owner to decide
I saw each of these. All but the first are in NOTES.md.
- **A member can flood the organizer.** Asking and withdrawing in a loop sent 317 emails in ten seconds. Anyone can do that to an account of their own too, at the cost of the relay's quota. Should there be a daily limit?
- **A request can still go unnoticed.** If Ann hands the job to Cy while the email about Bo's request is held up, Ann is emailed and Cy, who alone can answer, isn't. And if the relay hangs up before confirming an email that it hasn't kept, that's logged and never sent again.
- **In a circle of three, the email that a request is waiting gives away who asked,** while the organizer is away.
- **A member can escape a miss by leaving.** Bo left at 23:58 without checking in, and Ann admitted him again next morning. The day counted, and no spare day was spent. She can do the same by removing him.
- **Setting the clock back past midnight can waste a cover.** Cy checked in for the reopened day, which Bo had already covered, and Bo stayed charged.
