# Notes

## Open questions
There are none.

## Rules that always hold
A *circle* is a group of friends with one streak. Someone is *due* on a day if they're a member then, and aren't paused.

### Who may see and do what
- A **visitor** can only create an account or sign in.
- **Anyone signed in** can start a circle, and is then its organizer. With a circle's invitation link, they see its name, its organizer's name, its size and its time zone, and can ask to join. They see nothing else of it until they're admitted.
- A **member** sees the circle's board, calendar, members and granted pauses. They check in, cover friends, ask for pauses, change their own habit, make one standing offer, and can leave. They can take over from an organizer who is away.
- The **organizer** is a member who also admits and removes members, grants pauses, renames the circle, replaces its link and can hand the job on.
- The organizer changes only when they hand the job on, or when they're away and a member who has checked in today takes it for themselves. It can't be handed to a disabled account.
- The reason for a pause, and a pause that hasn't been granted, are seen only by its member and the organizer, on the site or in an email.
- Nobody else is shown what a member's offer says, or changes it, not even the organizer.
- Someone who has left sees no more than a stranger.
- The site's **staff and admins** look after accounts. That gives them nothing in any circle.

### The streak
- A day joins the streak only when every unpaused member checked in or was covered.
- You check in only for yourself, only for today, and only once.
- A check-in that was begun before midnight never counts for the new day without a warning.
- Every seven of your check-ins earn you a spare day.
- Nobody spends a day that they haven't earned.
- Nobody covers their own miss.
- A spare day is spent only by its owner's press, or by their own offer as it stands at that moment: never on a friend whom it leaves out, and never from the days that it keeps back.
- Offers spend nothing unless that rescues yesterday, and a streak with it.
- The board never promises a rescue that needs a disabled account, and a giver is warned before a cover that can't save the day.
- Only a real miss from yesterday can be covered.
- If two friends cover the same miss, only one is charged. A cover is never changed or taken back.
- Only the organizer admits someone, and only someone who has asked.
- Only the organizer grants a pause. A member has at most one pause or request for a day.
- Nobody can make today a paused day for themselves.
- If you aren't due today, nothing that someone else does makes you due today.
- No pause, arrival or departure changes who was due on a day that's over.

### Emails
- A request for a pause, or an answer, that's refused sends no email.
- Each rescue, appeal, nudge, request or answer sends a person one email at most, unless the server stops just as it's sent.
- Trouble with mail never stops or delays asking or answering.

## Other rules
- A circle has one time zone, which is chosen when it's started and never changes. Its midnight ends the day.
- The server's clock is trusted. If it's set back past midnight, that day opens again.
- A day on which everyone is paused neither adds to the streak nor ends it. If someone checks in all the same, it adds.
- The seven check-ins needn't be in a row. A covered day isn't a check-in, but a check-in during a pause is.
- Spare days never expire, and stay in the circle where they were earned, even if their owner leaves and comes back. A paused member can give one.
- A spare day is never given back, even if yesterday is lost anyway.
- Today's check-in can be undone until midnight, unless the spare day that it earned has been given. Its note goes with it. An undo may leave someone with less than their offer keeps back.
- A press is stopped once if its meaning changed while the person was deciding: a cover that can no longer save yesterday, a departure that would now close the circle, or a check-in that was begun on a day that's now over, which keeps its note.
- A check-in is begun by typing its note or by pressing, even if the press fails. Its tab remembers that through a reload or a look at another screen, until the check-in is made or the tab is closed. A double click is one press.
- Today joins the streak as soon as everyone is in, and can't end it before midnight.
- Yesterday can be rescued if there's a way to cover every miss, counting spare days that today's check-ins would earn. While it can, the board says what a rescue would make the streak, and shows the streak up to the day before as "on the line", if there was one. Once it can't, the streak starts again.
- While an account is disabled, neither its spare days nor one that its check-in would earn count toward a rescue. The member keeps those days, which count again once they're enabled, and their miss still needs covering.
- The board's strip has the last fourteen days, or seven on a phone, and none from before the circle began.
- Whoever is admitted, even someone who comes back, is paused for that day and starts the next. A founder is due on the circle's first day.
- Someone who leaves or is removed isn't due from that day, since coming back takes another person's consent. They lose the rest of their pauses, and their check-in that day counts only toward their spare days. Their earlier days and notes stay, and their miss from yesterday can still be covered.
- The organizer is *away* if they were due on each of the three days before today, checked in on none of them, covered or not, and are still missing today. One whose account is disabled becomes away by the same rule.
- While the organizer is away, the board says so, and any member who has checked in today can take over, after confirming. That works as being handed the job does: the old organizer stays a member, and no day, pause or spare day changes.
- The organizer can only leave last. That closes the circle, whose rows are kept but shown to nobody.
- A pause lasts up to 60 days, begins within a year, and can't overlap another of that member's pauses or open requests. It replaces any declined request that it overlaps. A request that's granted late counts only from the day that it's granted.
- The organizer's pause for someone else may begin today, but their own begins tomorrow at the earliest. If they grant their own request, it counts from tomorrow at the earliest. If that leaves no days, it's refused, and the request stays open.
- Whoever ends their own pause is due that same day. When the organizer ends someone else's, only the days after today go. If it has none, that isn't offered, and is refused.
- Every member can share the circle's link. It works until the organizer replaces it, even for someone who was removed, though they'd have to be admitted again.
- A missing member can be nudged once a day in each circle. The email isn't sent if they're no longer missing by then, or the day is over.
- A member can turn off a circle's emails about rescues and pauses, with one switch. That lasts even if they leave and come back, and doesn't stop nudges.
- If the mail relay is sent the whole of an email about a circle and never confirms it, that's logged and it isn't sent again, so it may be lost. One that couldn't reach the relay is tried again.
- A circle has up to 12 members. A person is in up to 20 circles, counting those that they've asked to join, and can start up to 40 a day, counted by each new circle's own date.
- Two members may have the same name. They're then shown as "Sam (Swim)" or "Sam (has left)" in the form for granting a pause, the list of pauses and requests, yesterday's misses, covered or not, and each confirmation that names one of them. A namesake who has left counts, however long ago, and so does one whose name differs only in its spacing. The form for an offer does the same among the friends that it lists. Everywhere else, names are plain.
- Dates are the circle's, and the time of a check-in is shown by the reader's own clock.

### Standing offers
- An offer keeps back 0 to 30 spare days, and can leave out anyone else who is in the circle, or was at the end of some day. Anything else is refused. Whoever is left out stays so if they leave and come back, even if the offer is edited meanwhile. It's good for every other friend.
- An offer works while its owner is paused, but not while their account is disabled. It's gone once they leave or are removed.
- From 18:00 until midnight in the circle's zone, offers are used within a minute of being able to rescue yesterday. A streak has to be on the line, and they have to cover every remaining miss with days already earned. Then all those covers are made at once. A server that was down catches up that evening, and never after midnight.
- Offers never cover someone who was covered, in any way, on both of the two days before that miss.
- The misses are taken in order of name. Each goes to whoever then has the most spare days above what they keep back, among those who may cover it and whose paying leaves a way to cover the rest. Ties go by name. In that order, "Zoe" comes before "ann".
- An offer's cover is an ordinary one with no note, and the board and the calendar say that it came from a standing offer. Covering by hand ignores the giver's offer.
- While a streak is on the line, the board says whether offers will rescue yesterday at 18:00 or a friend has to step in, and tells each member only whom their own offer would cover.
- Someone whose offer was used gets one email, with whom they covered, and the streak and their spare days as the rescue left them. If it's held up, it's sent within about ten minutes of mail working again, however long that takes, and even after a restart. That includes one that an earlier release gave up on in the last thirty days.
- If at 18:00 a streak is on the line and offers can't rescue it, each member who then has a spare day for one of the misses gets one email that day, with the streak, who missed and the deadline. If the server was down then, that's decided when it starts. The email isn't sent if, by the time that it would go, the streak is no longer on the line, the day is over, or they no longer have a day for one of the misses.
- Both emails link to the board, and neither goes to a disabled account or to someone who has left.

### Asking for a pause, and answering
- Within a minute of a request, the organizer gets an email with the circle, who asked, the first and last days, and the reason if there is one.
- If the organizer is away when it's made, the other members get an email too, which says that a request is waiting and how to take over. It doesn't say who asked or for which days, though in a circle of three they can tell who.
- Within a minute of a request being granted or declined, whoever asked gets an email with the circle, the answer and who gave it. It has the days that were really granted, or else those that were asked for.
- A pause that's granted without a request, ended or withdrawn sends nothing. Nor does a request that was open before there were these emails, until it's answered.
- These emails link to the circle's pauses, and give the year if a day isn't in this one. Nobody is emailed about what they did themselves, and nothing goes to a disabled account or to someone who has left.
- One that's held up is sent within about ten minutes of mail working again, however long that takes, and even after a restart. One about a request is dropped if that has been answered or withdrawn by then, or its days are over. One about an answer is sent even if the pause has since ended.
- The email about a request goes only to those whom it was first for, even if the organizer changes while it's held up. It has the details just if its reader is the organizer when it's sent, and speaks of taking over only if the organizer is still away.
