# Notes

## Open questions
- **Should a language's name be refused if nothing in it is visible?** One of only spaces or zero-width spaces is. One of only other invisible characters, such as a soft hyphen, is saved, since the owner asked that other names be saved as before. A club can add just one, as they all count as the same.

## Rules that always hold

### Who may see and do what
- A visitor can only join, sign in or reset a password.
- A member changes only their own profile, and sees only the profiles of people who fit them both ways. How many members speak or are learning each language isn't secret.
- Only the two partners can see or change their invitation, their minutes and their plans. Not even a host can.
- Only a host changes the language list, sees email addresses, and invites or disables members. An admin is a host who can also give out roles.

### Partners
- Nobody both speaks a language well and is learning it.
- You can only invite someone who speaks a language that you're learning, and is learning one that you speak.
- Nobody becomes a partner without agreeing to it: one invites, and the other accepts.
- Two people have at most one invitation or partnership open at a time.
- A decline's wait ends only after 30 days, or by the decliner's own invitation.
- Minutes are entered or edited, and plans are made, only while the two are partners. Ending a partnership calls off its plan.
- Ending a partnership doesn't wipe its totals. If the two start again in the same languages, they go on from there.

### Minutes
- Minutes count only after the other partner confirms them. Nobody confirms what they entered themselves.
- You confirm exactly the figures that you were shown.
- Editing an entry cancels its confirmation, and the partner who didn't make that edit has to confirm it.
- An entry that has ever been confirmed is never deleted.
- For each language, a pair's total plus the minutes shown as left out equals the sum of all their entries' last agreed minutes.
- A pair has one entry for each day, so a meeting that both of them enter isn't counted twice.

### The next meeting
- It opens in the language that has had less time.
- The suggested split adds up to the meeting's length.
- No other split in whole minutes would leave the two totals closer.

## Other rules that a user would notice
- Anyone who confirms an email address may join. A member can't block another, and there's no quota on what an account saves or asks for.
- A language can't be added with, or renamed to, a name that differs from another's only in capitals, surrounding spaces, invisible characters (Unicode's default ignorables) or compatibility forms (NFKC). The common languages skip such a name too. A line break or other control character inside a name is refused. Any other name is trimmed and saved as it was typed, with its invisible characters.
- A host can rename or retire a language, but never remove it. One whose saved name would now be refused keeps it until it's renamed, and can still be retired, restored or given a new greeting.
- A member lists up to eight languages that they speak and eight that they're learning. They may keep a retired one, but not add it.
- Matches are listed by how many free times they share, and then by name. Someone who isn't looking neither sees matches nor is one, and nor is a disabled member. A retired language makes no matches.
- Someone whose invitation was declined is told so, and can't invite that person again for 30 days, in any languages. Once the person who declined invites the other, in any languages, that decline and its wait are over for good, whatever becomes of the new invitation. A later decline starts a new wait. The Decline dialog says so.
- An invitation from a disabled member can't be accepted.
- Two people who are or were partners, or have an invitation open, see each other's name, and whether the other has left, even if they no longer fit. So does someone who was declined, while they have to wait. Otherwise an invitation that came to nothing shows neither.
- A disabled member's partnerships, minutes and plans are kept for their return, and they get no mail about them. Their partner can still enter minutes, which wait unconfirmed.
- Changing a profile or retiring a language doesn't affect invitations or partnerships that exist already.
- Either partner can end a partnership. An entry that's waiting can still be confirmed, or deleted if it has never been confirmed. That's done on the partnership's own screen, and the first screen only says how many are waiting.
- An entry has 0 to 480 minutes for each language, and a day in the past year. A day has come once it has begun anywhere in the world.
- A new entry needs at least one minute. To strike out a confirmed one, edit both figures to 0.
- Either partner can edit an entry, or delete one that was never confirmed. Changing its day or its note is an edit too, but saving it unchanged isn't. Nobody can edit one after an ending.
- While any entries that were once confirmed are unconfirmed, both partners are told how many, and the sum of their last agreed minutes in each language. That's shown with the balance on the first screen, for current and past partners, and on the partnership's screen, and with the split on the timer. An entry that was last agreed as 0 and 0 is among them.
- Fairness is kept for each pair and their two languages. Time with one partner doesn't change the split with another.
- When the totals are level, the languages take turns to open. After an even number of counted meetings, including none, it's the one taught by whoever first invited the other. The opening language also gets a minute that can't be divided.
- A pair's next meeting is 60 minutes long until either of them chooses another length, from 1 to 480. A language that's behind by that much or more gets the whole meeting.
- Either partner can set, change or call off the next meeting's time and place, up to a year ahead. It shows, and its place can be changed, until that meeting's time is up, by whatever length the pair has chosen now. So a longer meeting keeps its plan showing longer.
- The timer is kept on one device, and erased by signing out. It rounds each language to the nearest minute, and its minutes need confirming like any others. It fills in the day on which a language was last tapped, and keeps its minutes until they're sent or it's started over.
- A member is emailed when they're invited, when their invitation is accepted, and when they have minutes to confirm, unless they turn that off. Plans aren't emailed.
- An invitation's mail says "A member of the club would like to be your language partner", and has nothing that its sender typed. One person can cause it to another at most once in 30 days, in any languages. Invitations in between still appear in the app, and don't restart the 30 days. Those start even if the other's mail was turned off.
- The other two mails have the name of whoever caused them, kept to one line. One person can cause each to another at most once in 12 hours.
