# Notes

## Rules that always hold

### Who may see and do what
- A visitor can only join, sign in or reset a password.
- A member changes only their own profile, and sees only the profiles of people who fit them both ways. How many members speak or are learning each language isn't secret.
- Only the two partners can see or change their invitation, minutes, proposal, bookings and old plan. Not even a host can.
- No screen, refusal or mail tells a member of a partner's proposals or bookings with anyone else. So the proposal form never skips a week in which only the partner is busy, who is told of the clash when they try to accept.
- Only a host changes the language list, sees email addresses, and invites or disables members. An admin is a host who can also give out roles, and demote or disable another admin.

### Partners
- Nobody both speaks a language well and is learning it.
- You can only invite someone who speaks a language that you're learning, and is learning one that you speak.
- Nobody becomes a partner without agreeing to it: one invites, and the other accepts.
- Two people have at most one invitation or partnership open at a time.
- Someone whose invitation was declined can't invite that person again for 30 days, in any languages. Only that person's own invitation ends the wait early, in any languages and for good, whatever becomes of it. A later decline starts a new wait.
- Minutes are entered or edited, and meetings are proposed or booked, only while the two are partners. Either can end a partnership, which removes its proposal, bookings and old plan.
- Ending a partnership doesn't wipe its totals. If the two start again in the same languages, they go on from there.
- Every partnership that has ever begun is on both partners' first screens, once, as current or past, and no other is listed as past. It stays past while an invitation to start again is open.

### Minutes
- Minutes count only after the other partner confirms them. Nobody confirms what they entered themselves.
- You confirm exactly the figures that you were shown.
- Editing an entry cancels its confirmation, and the partner who didn't make that edit has to confirm it.
- An entry that has ever been confirmed is never deleted.
- For each language, a pair's total plus the minutes shown as left out equals the sum of all their entries' last agreed minutes.
- A pair has one entry for each day, so a meeting that both of them enter isn't counted twice.
- A member's unsent timer stays in its browser until they send it, start over or sign out, or someone else signs in there. It outlasts a password reset, a session that runs out and an ending. No other member ever sees it.

### The next meeting
- It opens in the language that has had less time.
- The suggested split adds up to the meeting's length.
- No other split in whole minutes would leave the two totals closer.

### Bookings
- No member ever has two bookings that overlap.
- A booking's time, place and length are exactly what one partner proposed and the other accepted. Accepting books all of a proposal's meetings or none.
- A pair has at most one proposal, and one booking that starts on each day.
- Bookings never change totals.
- Opening the proposal form saves nothing, holds no time and mails nobody.
- A day and time that the form fills in from a booking aren't refused if they're sent at once, as they stand.

### Mail
- No mail has a meeting's place or note.
- A member who gets mail is told of every acceptance or decline of their proposal, and of every call-off. One partner can mail them at most once in 12 hours for each of an accepted invitation, minutes to confirm and a proposal. But once they've accepted, declined or replaced that partner's proposal, the next one is mailed at once, and starts a new 12 hours.

## Other rules that a user would notice

### Accounts and languages
- A member can't block another, and there's no quota on what an account saves or asks for.
- Deleting someone who was invited to the club and hasn't joined ends their link, and frees their address.
- After a password is set, "Sign in with it" opens the sign-in form. Anyone who is signed in on that browser stays so until the form is used.
- A disabled member's partnerships, minutes, proposals and bookings are kept for their return, and they get no mail about them. Their invitation or proposal can be declined, but not accepted. Their partner can still enter minutes or propose a meeting, which waits unanswered.
- A language's new name is refused if it differs from another's only in capitals, surrounding spaces, invisible characters (Unicode's default ignorables) or compatibility forms (NFKC). The common languages skip such a name too.
- A name is also refused if it has a line break or other control character inside it, or has only spaces, invisible characters and blank Braille cells. Any other is trimmed and saved as it was typed.
- A host can rename or retire a language, but never remove it. One whose saved name would now be refused keeps it until it's renamed, and can still be retired, restored or given a new greeting.
- A member lists up to eight languages that they speak and eight that they're learning. They may keep a retired one, but not add it.

### Partners
- Matches are listed by how many free times they share, and then by name. Someone who isn't looking neither sees matches nor is one, and nor is a disabled member. A retired language makes no matches.
- Changing a profile or retiring a language doesn't affect invitations or partnerships that exist already.
- Two people who are or were partners, or have an invitation open, see each other's name, and whether the other has left, even if they no longer fit. So does someone who was declined, who is told so while they have to wait. Otherwise an invitation that came to nothing shows neither.
- Someone who has only past partners is told "No partners at the moment". Their first screen says how many of each one's entries are waiting. On that partnership's own screen, those can still be confirmed, or deleted if they never have been.

### Minutes and the split
- An entry has 0 to 480 minutes for each language, and a day in the past year. A day has come once it has begun anywhere in the world.
- A new entry needs at least one minute. To strike out a confirmed one, edit both figures to 0.
- Either partner can edit an entry, or delete one that was never confirmed. Changing its day or its note is an edit too, but saving it unchanged isn't.
- Wherever a pair's balance or split is shown, both are told how many entries edits have left out, and the sum of their last agreed minutes in each language. An entry that was last agreed as 0 and 0 is among them.
- Fairness is kept for each pair and their two languages. Time with one partner doesn't change the split with another.
- When the totals are level, the languages take turns to open. After an even number of counted meetings, including none, it's the one taught by whoever first invited the other. The opening language also gets a minute that can't be divided.
- The split and the timer use the length of the pair's earliest booking that hasn't ended. For that meeting alone, either may choose to split any length up to the booked one, and the whole booked time stays held. With no booking, the length is 60 minutes until either of them chooses another, from 1 to 480.
- For 14 days after a booking ends, while its day has no entry, both first screens ask for its minutes. Either may answer "We didn't meet", which removes the booking and mails nobody.
- "Enter minutes" on a partnership's screen fills in the day of the pair's latest booking that has begun and has no entry, until 14 days after it ends, and otherwise the device's date. The day doesn't move while the form is open, so if the partner enters that day first, it's refused.

### The timer
- It rounds each language to the nearest minute, and fills in at most 480.
- Once started, it follows the next meeting's length until that booking ends, and then keeps it until it's sent or started over, for up to 14 days. If the booking is removed instead, as by a call-off, it goes on to the next length.
- It fills in a booking's day if a language was last tapped from that booking's start until before its end, however long ago. Otherwise, or if the booking has been removed and the tap was in the last 14 days, it fills in the device's date at that tap.
- Twelve hours after its last tap, it says which day its minutes are from, and takes no tap until they're sent or started over. One that was left running runs on until it's paused.

### Bookings
- A current partner proposes a start in whole minutes, a place, a length of 1 to 480 minutes, 1 to 12 weekly meetings and an optional note. All have to start within the next 366 days, of 24 hours each. Weekly meetings keep their clock time, and the proposal is refused if the clocks skip or repeat that time on any of its days.
- A booking's day is the one on which it starts in the club's zone, and it still takes up that day after it has ended.
- Either partner may replace the pair's proposal with their own, unless it has changed since they saw it. Its sender may withdraw it, and the other may decline or accept it. It lapses, with all of its meetings, when the first one starts. Either may call off any booking that hasn't ended.
- A member's time is held by their bookings and the open proposals that they sent. Proposing or accepting anything that overlaps their own held time is refused, saying when and with whom. Back to back is fine, and a proposal doesn't clash with the one that it replaces.
- The proposal form starts from the pair's open proposal, whose note only its sender gets. With none, it has the clock time, booked length and place of their last booking, for one week and with no note. That's the latest to start, of those that haven't ended or ended in the last 14 days. With neither, it has the pair's own length and any old plan's place.
- After a last booking, the form's day is the first on the same weekday on which the member could propose that meeting. With no such day, the day and time are blank. An open form keeps up with changes until something is typed in it, and after that no field moves.
- The first screen has a member's proposals, and their bookings with all partners, soonest first. A partnership's screen has its own. A proposal's note is listed with the next of its bookings.
- A plan from before there were bookings shows as not agreed, until it's called off or its time is up, by the pair's own length. It can't be changed, holds no time and causes no mail.

### Mail
- A member is emailed when they're invited, when their invitation is accepted, when they have minutes to confirm, and when their partner proposes, accepts, declines or calls off a meeting. A withdrawal isn't mailed. The profile's switch stops all of these, and reminders.
- An invitation's mail has nothing that its sender typed, not even their name. One person can cause it to another at most once in 30 days, in any languages. Invitations in between still appear in the app, and don't restart the 30 days. Those start even if the other's mail was turned off.
- The other mails have the partner's name, kept to one line. A call-off has the meeting's time. Ending a partnership sends the other one call-off, which lists the bookings that hadn't ended, if there were any.
- The mails about one partner are sent in the order that things happened. If the relay puts one off, the later ones wait for it, and may each take ten minutes more.
- Both partners are reminded once, 24 hours before a booking, unless it was accepted later than that. A reminder that's held up, as when the server or the mail relay is down, goes late, but never after the start or a call-off. Neither is reminded while one is disabled, and a reminder that was skipped isn't sent on their return.
