# Fair Language Partners

A language exchange for a library's conversation club. Members list the languages that they speak and are learning, see who fits them both ways, and invite one. One partner proposes when to meet, once or weekly, and it's booked when the other accepts. After a meeting, one partner enters the minutes spent in each language, by hand or from the timer, and the other confirms them. The app then says which language should open their next meeting, and how to divide it. Hosts manage the language list and the accounts.

## The days that it fills in
"Propose a time" starts from a pair's last booking, on the next such weekday that's free for the member who opens it. It doesn't look at their partner's meetings with anyone else, which are secret, so the partner may still be busy then.

"Enter minutes" fills in the day of the pair's latest booking that has begun and has no entry, until 14 days after it ends. The timer fills in a booking's day if a language was last tapped during it. Otherwise they go by the device's date. **The day is a guess, so check it before sending.** It can be wrong after a meeting that was moved, or never booked.

Twelve hours after its last tap, a timer that wasn't sent says which day it's from, and takes no more taps until it's sent or started over.

## Starting it
It's written in Stet. Its tests and `stet run --watch` need Node 22.15 or later.

    TIME_ZONE=America/New_York ADMIN_EMAIL=you@example.com ADMIN_PASSWORD=… stet run --watch

Open http://127.0.0.1:8081, sign in as that admin, and add some languages. Anyone else can then join. Until mail is set up, their codes are printed in the terminal. Admins make other people hosts, and can demote or disable each other.

Anyone who confirms an email address may join. To require invitations instead, set `anyone_may_join` to `false` in share/joining.stet, and build and deploy again. A host then invites each new member from the People screen, and those who have already joined keep their accounts.

    stet prove --thorough
    stet test --thorough --scripts
    stet accept        # after a change to the saved types
    slow/release.sh    # makes a release of HEAD with joining open, and one by invitation

## What's proved
These are proved of what the server sends a member, and what it saves for them:
- **The totals.** A member is sent balances only for their own partnerships. Each counts all of that pair's confirmed entries, once each, and no others. Either partner can get their balance from the server, even after an ending. A meeting that's entered and confirmed under two different days is two entries, and counts twice.
- **What edits leave out.** An edit takes a confirmed entry out of the totals until it's confirmed again. The balance says exactly how many entries are left out in that way, and how many minutes were last agreed for them in each language.
- **The split** adds up to the next meeting's length, and no other split in whole minutes leaves the totals closer. The language that has had less time opens, and gets the larger part. When they're level, they take turns to open, and the opener gets any odd minute.
- **The next meeting's length** comes from the pair's earliest booking that hasn't ended, and is never more than was booked. That it's the whole booked time, or the shorter one that a partner chose, is only tested. With no such booking, it's the pair's own length.
- **Entering.** A new entry is saved for that pair as it was sent, unconfirmed. Entering, editing, confirming or deleting one entry changes no other. An entry isn't deleted if it has changed since the member saw it.
- **What you confirm.** You can always confirm an entry that's waiting for you, unless it has changed since you saw it. You confirm just the figures that you saw.
- **Proposing.** A proposal is saved with the place, note, length and number of meetings that were sent, and they all start within the next 366 days.
- **The usual time,** which the proposal form starts from, is sent only to the two partners. They get it whenever they have a last booking and no open proposal, and at no other time. Their last booking is the latest to start, of those that haven't ended or ended in the last 14 days. The usual time has its length and place.
- **The day that's suggested** with it, if there is one, is in the next 366 days. The meeting overlaps none of that member's bookings, nor an open proposal that they've sent. It's only tested that a day is found when one is free, and that it's the first such week, on the same weekday and at the same time.
- **What you accept.** You can't accept a proposal whose times, length, place or note have changed since you saw it. Accepting books every one of its meetings.
- **Whose meetings you see.** Each proposal or booking that you're sent with a partner is one that the two of you have, with its saved start, length, place and note.
- **Matches.** Your matches are only people who fit you both ways, in languages that aren't retired. You're both looking, and they aren't recorded as having left. You can't invite anyone else.
- **Whom you see among your partners.** You're sent only current and past partnerships, open invitations, and invitations of yours that were declined in the last 30 days. Nobody is listed as having declined while the two of you have an invitation or a partnership open.
- **The first screen** is sent every partnership of yours that has ever begun, once: as current while you're partners, and otherwise as past, even while one of you has invited the other again. No other is sent as past. Its list of minutes to confirm has only current partners.

These hold for every request, including any kind that's added later:
- **Confirming.** Only the partner who didn't last write an entry can confirm it, and only as it stands. An edit cancels the confirmation. An entry that has ever been confirmed can't be deleted, and only a new confirmation replaces the figures that were last agreed.
- **Partners.** An invitation fits both ways when it's sent. Only the person who was invited can accept or decline it, and only its sender can withdraw it. A partnership is never removed, and its people and languages never change. Nor is the fact that it began ever erased.
- **The wait after a decline.** If two people's latest invitation was declined less than 30 days ago, its sender can't invite the other again, in any languages. Only an invitation from the person who declined can end that wait early. Recording which invitation was the latest, and when it was declined, is only tested.
- **Nobody is booked twice.** No member ever has two bookings that overlap, even if the clock is set back. Nor does one overlap a proposal that they've sent to another partner. For two bookings with the same partner, the rule is checked on every change.
- **Bookings are agreed.** A booking is made only when one partner accepts the other's proposal, and all of its meetings are booked together. Each has the time, length and place that were proposed, and those never change. Whoever last changed a proposal is its sender. That a booking then stays is only tested, so no proof stops a call-off or a later acceptance from removing others.
- **Only while they're partners** can two people enter or edit minutes, or have a proposal or bookings. Ending a partnership removes its proposal, its bookings and any old plan, which is a meeting that was set before there were bookings. No plan can be made or changed any more.
- **Language names.** A language that's added or renamed never gets a name that counts as the same as another's, has nothing visible, or has a control character. Which names count as the same, and which characters are invisible or are controls, is only tested.
- **Who changes what.** Only the two partners change their partnership, minutes, proposal, bookings and old plan. The job that queues reminders acts in one partner's name. Only its owner changes a profile, though a host may set a name, and only a host changes the language list.

These hold on the page:
- **An old timer.** A tap 12 hours or more after the last one changes nothing, by the device's clock. Any other starts that language. That the screen then says which day the minutes are from is only tested.
- **Signing out,** which erases the timer, is done only by the account menu. The compiler checks that. That nothing else loses a timer, and that no other member sees it, is only tested.

### Where the proofs stop
- They trust Stet's store and its sign-in, and say nothing of a call that panics.
- The first two lists end at the server's reply. That the page draws it, and sends back the figures that the member saw, is only tested. So are the timer's minutes, and the split that it works out for itself.
- They're about instants, and not the club's calendar. Turning a typed day and time into a meeting's start, and that start into the day and time that are shown, is only tested. So is when a proposal lapses, and stops being open.
- They don't cover the name that's shown for a partner or a match.
- They mostly say what can't happen. Apart from confirming, and reading a balance, entries or the usual time, it's only tested that a proper request succeeds. That includes sending the suggested day. It's also only tested that no match, invitation, proposal or booking is left off a list.
- The second list is about changes, so it doesn't cover what another release saved.
- That list says who may make a change, and not how. So it would let a new kind of request take back a partner's confirmation with no edit, or call off a booking with no mail. None does today.

## What's checked as it runs
Every write is also checked against the second list, and a pair's row of bookings can't be given two that overlap. The store's unique indexes refuse a pair's second entry for a day, two people's second open partnership, and a second language with the same name in any capitals. Those three are tested, and not proved.

## What's only tested
- That no other reply gives away a secret. Tests compare all that outsiders are sent when a profile, an email address, a message, minutes or a proposal's place differs, or whether an invitation was sent, declined or accepted. They do the same for what a member's partner is sent when the member has proposed or booked a clashing time with someone else. They don't compare timing or mail. Minutes, proposals, bookings and old plans are also private rows, and the compiler checks that only one access function and the rules can open them.
- That a disabled member is shut out, and their partnership is kept.
- That declining starts the wait, that the decliner's invitation ends it for good, and going on from the old totals after starting again. These are compared with a plain model, in src/invitations.tests.
- Which proposals and acceptances are refused, one booking a day, lapsing, calling off, the week that the proposal form picks, and asking for minutes afterwards. These are compared with a plain model, in src/booking_model.tests.
- That opening the proposal form saves nothing, holds no time and mails nobody, and the day that's filled in for a meeting's minutes.
- The club's time zone, and the days on which its clocks change.
- That a club saved by an earlier release opens, with its names, profiles, declines and plans. src/old_club/ and src/club_with_plans/ each have one, whose accounts are only the tests'.
- Out-of-date screens, two people acting at once, lost replies and a crash.
- What's in the list of entries, that an edit saves what was typed, the order of matches and the languages offered with each, and the limits on dates and on a profile's languages.
- Which proposals and answers are mailed, and that the mail about a partner keeps its order while the relay is slow or down. These are compared with a plain model, in src/mail_model.tests.
- Who keeps a timer through resets, ended sessions, sign-outs and sign-ins. That's compared with a plain model, in src/kept_timer.tests.
- Accounts, the other mail and reminders, and the rest of the page. A mail can arrive twice, if the server is killed or the relay goes down just as it's taken.

## Languages that look alike
Names count as the same if they differ only in capitals, surrounding spaces, invisible characters or compatibility forms, such as full-width letters. Look-alike letters from different alphabets stay different, and so does a doubled space between two words. So a host can still list "English" a second time with a Cyrillic E, and members who pick different ones won't match. Nothing merges two languages, but a host can rename or retire either.

## Finding your way
NOTES.md has the rules and the open questions. share/fairness.stet works out the split. The server is in src/, where rows/ has the saved types, rules.stet has what every change has to obey, access.stet says who may do what, declines.stet says when someone has to wait, clashes.stet says when a time is free, usual_time.stet says what the proposal form starts from, and balances.stet says what a pair's balance has to be. double_booking.stet has the proof that nobody is booked twice. The page starts in site/src/app.stet.

The page uses Stet's look, data tables, MultiSelect, dialogs, menus, toasts and icons. It leaves out tabs and tooltips, since each screen is short, and many members will be on phones. Booked meetings are a plain list and not a data table, since they have one order and no columns. The scales and the split's bar are drawn by hand, as there's no part for charts.

## Putting it online
Stet's pages are experimental, and `stet doc KNOWN.pages` lists their known bugs.

For a hosting service, run `stet release --verify --target x86_64-linux-gnu` and then `stet deploy docker`, which adds a Dockerfile and out/backup. Ship everything in out/, and give it these settings. `stet doc DEPLOY BACKUPS` has the rest.
- HOST=0.0.0.0 serves other machines, and PORT is 8080 by default. HOSTS lists the names that people call it by, separated by commas, such as notes.example.com or a router's nas.lan or nas.fritz.box. The server refuses any other, apart from an address or a local name such as localhost.
- STET_BEHIND_PROXY=https says that a proxy in front of it handles TLS. With no proxy, as on a local network, set it to `none`. Passwords and cookies then travel unencrypted.
- DATA is the folder that it saves in, which has to be on a disk that lasts. After the first start, set DATA_THERE=1, so that it won't start empty if that disk is missing. Back it up with `out/backup --from FOLDER --to NEW_FOLDER`, and never with cp.
- TIME_ZONE is the club's time zone, by its IANA name, such as America/New_York. Meetings are typed, shown and mailed in it, whatever a member's device is set to. Without it the zone is UTC, and the server won't start with a name that it doesn't know. Set it before anyone books: a saved meeting keeps its instant, so in another zone it shows another clock time. The zones' rules are built in, so build again with a newer Stet if yours change.
- ADMIN_EMAIL and ADMIN_PASSWORD add an admin. Use an address that's yours, since its mail can reset the password. If no admin can sign in, a new address adds another.
- SMTP is the mail relay's HOST:PORT, and SMTP_LOGIN is user:password@HOST if it needs a login. MAIL_FROM is the sender's address, and SITE_URL is where a mail's links lead.
