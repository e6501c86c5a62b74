# Notes

## Rules that always hold
A *circle* is a group of friends with one streak. Someone is *due* on a day if they're a member then, and aren't paused.

### Who may see and do what
- A **visitor** can only create an account or sign in.
- **Anyone signed in** can start a circle, and is then its organizer. With a circle's invitation link, they see its name, its organizer's name, its size and its time zone, and can ask to join. They see nothing else of it until they're admitted, or after they've left.
- A **member** sees the circle's board, calendar, members and granted pauses. They check in, cover friends, ask for pauses, change their own habit, make one standing offer, and can leave.
- Only the **organizer** admits someone, who has to have asked, removes someone else, grants a pause, renames the circle or replaces its link.
- The organizer changes only when they hand the job on, or when they're away and a member who has checked in today takes it for themselves.
- The reason for a pause, and a pause that hasn't been granted, are seen only by its member and the organizer, on the site or in an email.
- Nobody else is shown what a member's offer says, or changes it, not even the organizer.
- The site's **staff and admins** look after accounts. That gives them nothing in any circle.

### The streak
- A day joins the streak only when every unpaused member checked in or was covered.
- You check in only for yourself, only for today, and only once.
- A check-in that was begun before midnight, by typing its note or by a press that failed, never counts for the new day without a warning. Its next press in that circle and tab is stopped once, and keeps the note, even after a reload or a look at another screen. A double click is one press.
- Every seven of your check-ins earn you a spare day. Nobody spends a day that they haven't earned, or covers their own miss.
- A spare day is spent only by its owner's press, or by their own offer as it stands at that moment: never on a friend whom it leaves out, and never from the days that it keeps back.
- Offers spend nothing unless that rescues yesterday, and a streak with it.
- A giver is warned before a cover that can't save the day, even if that became so while they were deciding.
- Only a real miss from yesterday can be covered.
- If two friends cover the same miss, only one is charged. A cover is never changed or taken back, even if yesterday is lost anyway.
- A disabled account is never counted on. It can't be handed the organizer's job, its offer doesn't pay, and it gets no email about a circle. No rescue is promised that needs its spare days, or one that its check-in would earn. It keeps those days and its offer for when it's enabled again.
- A member has at most one pause or request for a day.
- Nobody can make today a paused day for themselves.
- If you aren't due today, nothing that someone else does makes you due today.
- No pause, arrival or departure changes who was due on a day that's over.

### Emails
- A request for a pause, or an answer, that's refused sends no email.
- Each email about a circle is sent at most once, unless the server stops just then. So if the relay is sent the whole of one and never confirms it, that's logged, and the email may be lost.
- Trouble with mail never stops or delays asking or answering.

## Other rules

### Days and spare days
- A circle has one time zone, which is chosen when it's started and never changes. Its midnight ends the day. The time of a check-in is shown by the reader's own clock.
- If the server's clock is set back past midnight, that day opens again.
- Today joins the streak as soon as everyone is in, and can't end it before midnight.
- A day on which everyone is paused neither adds to the streak nor ends it. If someone checks in all the same, it adds.
- The seven check-ins needn't be in a row. A covered day isn't a check-in, but a check-in during a pause is.
- Spare days never expire, and stay in the circle where they were earned, even if their owner leaves and comes back. A paused member can give one.
- Today's check-in can be undone until midnight, unless the spare day that it earned has been given. Its note goes with it. An undo may leave someone with less than their offer keeps back.
- Yesterday can be rescued if there's a way to cover every miss, counting spare days that today's check-ins would earn. While it can, the board says what a rescue would make the streak, and shows the streak up to the day before as "on the line", if there was one. Once it can't, the streak starts again.
- The board's strip has the last fourteen days, or seven on a phone, and none from before the circle began.

### Members
- A circle has up to 12 members. A person is in up to 20 circles, counting those that they've asked to join.
- Every member can share the circle's link. It works until the organizer replaces it, even for someone who was removed, though they'd have to be admitted again.
- Whoever is admitted, even someone who comes back, is paused for that day and starts the next. A founder is due on the circle's first day.
- Someone who leaves or is removed isn't due from that day. They lose their offer and the rest of their pauses, and their check-in that day counts only toward their spare days. Their earlier days and notes stay, and their miss from yesterday can still be covered.
- The organizer is *away* if they were due on each of the three days before today, checked in on none of them, covered or not, and are still missing today. The board then says so. A takeover has to be confirmed, and leaves the old organizer a member.
- The organizer can only leave last. That closes the circle, whose rows are kept but shown to nobody. If the others left while they were deciding, their press is stopped once.
- Namesakes are told apart, as "Sam (Swim)" or "Sam (has left)", only in the form for granting a pause, the list of pauses and requests, yesterday's misses, covered or not, and each confirmation that names one of them. A namesake who has left counts, however long ago, and so does one whose name differs only in its spacing. An offer and its form do it too, but compare only the friends that can be left out, and mark anyone who has left.

### Pauses
- A pause lasts up to 60 days, and begins within a year. It replaces any declined request that it overlaps. A request that's granted late counts only from the day that it's granted.
- The organizer's pause for someone else may begin today. Their own counts from tomorrow at the earliest, and if that leaves their request no days, it's refused and stays open.
- Whoever ends their own pause is due that same day. When the organizer ends someone else's, only the days after today go. If it has none, that isn't offered, and is refused.

### Standing offers
- An offer keeps back 0 to 30 spare days, and can leave out anyone else who is in the circle, or was at the end of some day. Whoever is left out stays so if they leave and come back, even if the offer is edited meanwhile. It's good for every other friend, and works while its owner is paused.
- From 18:00 until midnight in the circle's zone, offers are used within a minute of being able to cover every remaining miss with days already earned. Then all those covers are made at once. A server that was down catches up that evening, and never after midnight.
- Offers never cover someone who was covered, in any way, on both of the two days before that miss.
- The misses are taken in order of name. Each goes to whoever then has the most spare days above what they keep back, among those who may cover it and whose paying leaves a way to cover the rest. Ties go by name. In that order, "Zoe" comes before "ann".
- An offer's cover has no note, and the board and the calendar say that it came from a standing offer. Covering by hand ignores the giver's offer.
- While a streak is on the line, the board says whether offers will rescue yesterday at 18:00 or a friend has to step in, and tells each member only whom their own offer would cover.

### The five emails about a circle
- A **nudge** goes to a missing member, at most once a day in each circle. It's too late once they're no longer missing, or the day is over.
- A **receipt** goes to someone whose offer was used, with whom they covered, and the streak and their spare days as the rescue left them. It's never too late.
- An **appeal** goes out once, at 18:00 or when a server that was down starts, if a streak is on the line and offers can't rescue it. It tells each member who has a spare day for one of the misses the streak, who missed and the deadline. It's too late once the streak is no longer on the line, the day is over, or they no longer have such a day.
- A **request** for a pause goes to the organizer within a minute, with the circle, who asked, the days and any reason. If the organizer is away, the other members are told just that a request is waiting and how to take over, though in a circle of three they can tell whose it is. It's too late once the request has been answered or withdrawn, or its days are over.
- An **answer** goes to whoever asked within a minute, with the circle, who gave it, and the days that were really granted, or else those that were asked for. It's never too late.
- Requests and answers link to the circle's pauses, and give the year if a day isn't in this one. The others link to the board.
- Nobody is emailed about their own request or answer, or after they've left.
- One switch turns off all of a circle's emails but nudges. It stays off even if its member leaves and comes back.
- An email that's held up goes within about ten minutes of mail working again, however long that takes and even after a restart, unless it's too late by then. It goes only to those whom it was first for. A request has its details just if its reader is the organizer when it's sent, and speaks of taking over only if the organizer is still away.
