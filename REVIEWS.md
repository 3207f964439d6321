# Reviews

## 8 January 2027, at 0191727
One bug was found. It loses no data.

### What was tried
- **The built server:** eight overlapping proposals accepted at once, both partners entering one day at once, a confirmation racing an edit, and a repeated request across a kill and restart. A stranger, an admin and a visitor each tried a pair's routes. One member had a year of entries and 2,026 bookings, and their first screen took about a second.
- **The page, in scenes and in Chromium:** a double click and a double tap on Confirm, minutes typed in other digits, and a proposal that's accepted while its form is open. The timer was tried in two tabs, offline, past midnight, with a reload, with a lost reply and with a session that ran out.
- **The rest, in scenes:** dates at and far beyond the limits, a repeated clock time, reminders for a disabled member, an invited address that tries to join, look-alike languages, and ending and starting again.

### Bug: a past partner vanishes from the first screen while they're invited again
**Input.** ann teaches English and bo teaches Spanish.
1. ann enters 10 minutes of English and 50 of Spanish for 8 February, and 0 and 60 for 15 February. bo confirms both.
2. ann edits the second to 30 and 30, and ends the partnership. Each now has the other under "Past partners", with "English is 40 minutes behind", "Leaves out 1 edited meeting…" and "Your meetings". bo also has "1 entry is waiting for you".
3. ann invites bo again, in the same languages. Both look at their first screen.

**Right answer.** ann isn't told "No partners yet", which the ticket and NOTES.md both rule out for someone who has past partners. Both still see the balance and what's left out, which NOTES.md puts on the first screen "for current and past partners". bo is still told of the waiting entry, and both can reach their meetings.

**What it did.** ann's screen said "No partners yet", and had only "bo hasn't answered yet". bo's had only the invitation, like a stranger's. Neither had the balance, the note, the waiting entry or any link to their meetings, though typing that screen's address still worked. So bo is asked to accept without seeing the totals that he'd go on from. It lasts until the invitation is answered or withdrawn.

### For the owner to decide
README.md or NOTES.md allows each of these. Each was seen, and could hurt a member.
1. **One partner can take agreed minutes out of the totals alone.** ann has taught 60 confirmed minutes. bo edits that entry to 0 and 0, and ends the partnership. Her screen says "You're level", with a note of what's left out, and all that she can do is confirm the zeros. Should an ending bring back the figures that were last agreed?
2. **Ending a partnership stops the last meeting from being entered.** bo ends it while ann is timing their meeting. Her timer is replaced by "You aren't partners at the moment", and her minutes are refused.
3. **The last mail can say "called off" when the meeting is back on.** On the day, bo calls off 18:00, and accepts 19:00. An hour later he calls that off, and accepts 20:00. ann's last mail is the second call-off, since an acceptance is mailed only once in 12 hours. bo is mailed only the first proposal, and neither gets a reminder.
4. **A timer that wasn't sent carries its minutes into the next meeting.** ann times 25 minutes on 9 March and pauses. bo enters that day by hand, and she confirms it. On the 16th her timer opens with those 25 minutes, and nothing says when they're from. After one tap, Finish offers them for the 16th, so they'd count twice.
5. **A meeting that runs over past midnight can be entered twice.** It's booked for an hour from 23:30 on 2 March, and the timer is tapped at 00:05 and 00:31. It fills in 3 March. Once that's sent, the partner is still asked for 2 March.
6. **The proposal form can offer a week that the partner can't accept.** This is the open question in NOTES.md, where the ticket asks that both be free. If ann meets cy on 23 March at 18:30, bo's form still has that day at 18:00. He can send it, and her acceptance is refused.
7. **A debt doesn't follow a pair into another language.** ann has taught cy 200 minutes of English, and had no Spanish. They end, and start again with English and French. The new partnership says "You're level", and the 200 minutes show only under "Past partners".
8. **A doubled space lists a language twice.** A host can add both `Sign Language` and `Sign  Language`. They look the same on the page, and count as two languages.

## 8 January 2027, a second review, at a6033e4
Three more bugs were found, and the first loses data. The code hasn't changed since the review above, so its bug and questions still stand.

### What was tried
- **Running a club:** README.md's release, with joining open and by invitation only. Restarts with other admin, zone and mail settings. A store that was cut short, altered or half missing, and a second server on the same folder. `stet deploy docker` isn't installed here, so it and the backup weren't tried.
- **Mail and size:** a relay that put off ten mailboxes and refused five, among 140, with a restart. Accented and mixed-case addresses. A member with 280 matches, and over 1,000 withdrawn invitations.
- **Accounts:** a password change, a reset and another member's sign-in while a timer was unsent. Inviting a disabled or existing address, and disabling a member whose page was open.
- **The page, in scenes and in Chromium:** dialogs whose record changed or went while they were open, Back during a save, full storage, dates typed key by key, sorting and paging entries, and about 700 random steps. Also six device languages, right-to-left names, and names with markup or control characters.

### Bug 1: resetting a password erases the timer's unsent minutes
**Input.**
1. ann times 25 minutes of English with bo, and pauses. Her session then runs out, as each does after 30 days.
2. In the "Your session has ended" dialog she presses "Forgot your password?", and opens the mailed link in the same browser.
3. She sets a password, presses "Sign in with it", which is that screen's only button, signs in, and opens the timer.

**Right answer.** It still has 25:00. NOTES.md says that the timer "keeps its minutes until they're sent or it's started over", and is erased by signing out. She chose none of those.

**What it did.** Both languages had 0:00, with no warning before or notice after. The minutes were nowhere else. They're kept if she remembers her password, or if she goes to the first screen's address in place of pressing that button. This was seen in a scene. It also happens if her session hasn't run out, which was seen in Chromium on the built server.

### Bug 2: an invitation-only club can't be released as README.md says
**Input.** In a clean checkout, set `anyone_may_join` to `false` in share/joining.stet, as "Starting it" says. Then run the command from "Putting it online", `stet release --verify --target x86_64-linux-gnu`.

**Right answer.** It builds the release, as it does with `true`. That's the only way that README.md gives to keep strangers from joining.

**What it did.** It said "The release wasn't built", since the test "matches who share as many free times are listed by name" failed, at src/matches.tests:40. Plain `stet test` fails there too. The other 202 tests in src/ pass.

### Bug 3: a right-to-left language name scrambles the sentence under the split
**Input.** A host lists Arabic by its own name, العربية. A pair's next meeting will leave it 1 minute behind, and one of them opens their partnership's screen.

**Right answer.** It reads "That leaves NAME 1 minute behind", as with any other name.

**What it did.** Chromium drew "That leaves 1 NAME minute behind". The figures are right, and the rest of that screen was in order.

### For the owner to decide
Each of these was seen, and could hurt a member.
1. **A past partner can leave a message that can't be removed.** ann ends her partnership with bo. He invites her again with "You'll regret this", and withdraws at once, so she has nothing to decline and he has no wait. It replaces the first invitation's message on the screen of their meetings, and was still there 60 days later.
2. **An entry can be deleted without its author being told.** ann enters 60 minutes that she taught, and bo deletes it in place of confirming it. She gets no mail, and her first screen says only "You're level".
3. **Nobody is mailed when their partner is disabled with meetings booked.** A host disables bo. ann gets no call-off and no reminder, and both meetings stay under "Booked meetings" as before. Only a badge on his card says that he has left, so she may turn up.
4. **On a shared device, the next person's sign-in erases an unsent timer.** ann's session runs out with 25 minutes timed, and bo signs in to send them. The timer has 0:00 for him, and for her when she's back. NOTES.md says only that signing out erases it.
5. **Turkish capitals list a language twice.** A host can add both `İngilizce` and `ingilizce`, or `Kırgızca` and `KIRGIZCA`. In Turkish they differ only in capitals, which NOTES.md says is refused. By Unicode's default rules they're different names.
