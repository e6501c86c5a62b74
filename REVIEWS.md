# Reviews

Bugs 1 to 5 have since been fixed. The owner has left everything else as it is, and README.md and NOTES.md say what holds today.

## 2027-01-08, at 26c1ce3

**Tried.** On the built server: strangers, an admin and a fellow member on someone's request; twenty asks, answers and check-ins at once; odd text, addresses, dates and time zones; and a kill with 265 emails queued, which all arrived once. Its relay refused, hung or hung up at each step, for everyone or for one address. In scenes: double presses, lost replies, forms left open over midnight, an offer edited in two places, two covers at once and then a restart, disabled accounts, outages of days, and a phone's screen. I found no way to see or change what isn't yours, to overspend, or to miscount a streak, and no bug in the emails about pauses.

### Bugs, worst first
Each begins with Ann, Bo and Cy in a circle in UTC, all checked in on March 1 to 7, so each has one spare day.

1. **A spare day is spent in vain, with no warning, because a disabled account's days are counted.**
   - Input: Cy misses March 8. On March 9 an admin disables Bo, Ann covers Cy, and only Cy checks in. On March 10 Cy opens the board and covers Bo.
   - Right answer: the board says that yesterday can't be rescued, and Cy is warned. There are two misses, and only Cy's one day can be given, since Bo can't sign in and no offer of his would work. NOTES.md: "The giver is warned first if their cover can't save the day."
   - What it did: it said "Yesterday can be rescued. There are enough spare days", and told Cy "This helps". His day was spent. The board then still said that there were enough, though nobody who could sign in had one.
2. **An offer's email, or a nudge's, is sent again and again if the relay takes it and doesn't confirm.**
   - Input: Bo has an offer, and Cy misses March 8. From 18:00 to 18:10 on March 9 the relay hangs up after taking each whole email. Or, with such a relay, Bo nudges Ann once.
   - Right answer: one email. NOTES.md says that Bo "gets one email", and README.md allows a second only if the server stops.
   - What it did: Bo was sent 11 copies, under one message id, which some mailboxes would hide. Ann was sent 9 in five minutes, each with a different id. The last ticket said that nudges stay as they are, so that half is the owner's call.
3. **The email that says an offer was used is lost if mail is down for over three days.**
   - Input: Bo has an offer, and Cy misses March 8. Mail is down from before 18:00 on March 9 until 18:00 on March 13.
   - Right answer: Bo gets it then. NOTES.md sets no limit: "If it's held up, it's still sent on a later day."
   - What it did: his day was spent, and no email came. After an outage of two days, it did come.

### For the owner to decide
I saw each of these. All but the first are in NOTES.md.
- **A member can flood the organizer.** Asking and withdrawing in a loop sent 317 emails in ten seconds. Anyone can do that to an account of their own too, at the cost of the relay's quota. Should there be a daily limit?
- **A request can still go unnoticed.** If Ann hands the job to Cy while the email about Bo's request is held up, Ann is emailed and Cy, who alone can answer, isn't. And if the relay hangs up before confirming an email that it hasn't kept, that's logged and never sent again.
- **In a circle of three, the email that a request is waiting gives away who asked,** while the organizer is away.
- **A member can escape a miss by leaving.** Bo left at 23:58 without checking in, and Ann admitted him again next morning. The day counted, and no spare day was spent. She can do the same by removing him.
- **Setting the clock back past midnight can waste a cover.** Cy checked in for the reopened day, which Bo had already covered, and Bo stayed charged.

## 2027-01-08, a second review, at a277c28

The code hasn't changed since the review above, so its findings still stand. This one looked elsewhere, and goes on with its numbers.

**Tried.** On the built server: upgrading data that was saved before each of the last three tickets, going back again, two servers on one folder, and a journal that's cut short, damaged or missing. In scenes: a year of midnights in five zones with odd changes of clocks; browsers in other languages and zones; invitations that meet sign-ups; being removed, disabled or replaced as organizer with a page open; a failed press and then a second; random presses; odd and distant months in the calendar; twelve members with long names on a phone; namesakes; and what the forecast gives away. I also measured the streak of twelve members over five years, which is cheap. I found no lost data, panic, overspending or miscounted streak. **Backups and the Dockerfile are untried,** since `stet deploy docker` doesn't run in this copy of Stet.

### Bugs, worst first
4. **The organizer can't tell two members with the same name apart when granting a pause.**
   - Input: Ann's circle has two members called Sam, one who reads and one who swims. She opens Pauses to pause the swimmer.
   - Right answer: she can see which is which, as she can on the form for an offer. NOTES.md: "Two members may have the same name." A wrong guess leaves the swimmer due, and if the pause begins today she can't take that day back from the reader.
   - What it did: "Who" offered "Sam" and "Sam". Once granted, the pause was listed as just "Sam", so a mistake wouldn't show there either. When both had missed a day, the board had two identical rows of "Sam missed it", each with Cover.
5. **A check-in that was begun before midnight counts for the new day, with no warning, if the first press failed.**
   - Input: at 23:58 on March 8, Bo types the note "Ran 5k on Monday" and presses Check in while he's offline. He's told "The server can't be reached. Please try again." At 00:02 he's back online, and presses again.
   - Right answer: that press is stopped, with "You began this on a day that's now over", as it is when there was no first press. NOTES.md says that "a check-in whose note was begun before midnight" is stopped once.
   - What it did: it checked him in for Tuesday, March 9, with Monday's note, and said "Done for today". The same happened when the first press was refused for a note of 141 characters, and he shortened it after midnight.
6. **One person can start more than 40 circles in a day, by choosing time zones.**
   - Input: at 09:00 UTC on March 1, Ann starts and closes 40 circles in Pacific/Kiritimati, and then goes on in Pacific/Pago_Pago.
   - Right answer: the 41st is refused. NOTES.md allows "up to 40 a day", and README.md lists "Nobody starts more than forty circles a day" as proved.
   - What it did: she started 80 in one sitting. The harm is small.

### For the owner to decide
I saw each of these. Each follows from rules that the tickets asked for.
- **A member can work out exactly what a friend's offer keeps back,** though nobody else is to be shown what it says. Everyone had four spare days, Cy had missed, and Bo had an offer. Ann set her own to keep back 0, 1, 2 and 3, and watched the forecast. The highest number at which it said that hers would cover Cy was Bo's number, for each of 0 to 3. It cost her nothing, and Bo couldn't tell. Is that acceptable, or should the board stop saying whom your offer would cover?
- **A circle is stuck while its organizer is both disabled and paused.** Ann paused herself for March 16 to 31, and was disabled on the 16th. On the 26th Bo's request for a pause was emailed to nobody, and Cy's takeover was refused, since Ann "isn't away". So nobody can grant, admit or remove until three days after her pause, which can last 60. Should a disabled organizer be away at once?
- **A disabled member goes on being due, and the circle isn't told why they never come.** Cy was disabled on March 15. Bo's offer spent both his spare days on Cy, and the streak of 16 then ended. The board offered to nudge Cy, and said "Nudged by bo", though no email was sent. Ann could also admit a disabled applicant with no warning, which put the streak on the line two days later. Should the board say that an account is disabled?
