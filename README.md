# Fair Language Partners

This is a web app for a library's conversation club. It pairs members who can teach each other a language, and helps them book meetings. After a meeting, one partner enters the minutes spent in each language, and the other confirms them. The app then divides their next meeting so that neither becomes the unpaid teacher. Hosts manage the list of languages and the accounts.

## From an empty club to the first split
You need Stet, and Node 22.15 or later. Run this in the project's folder:

    TIME_ZONE=America/New_York ADMIN_EMAIL=admin@example.com ADMIN_PASSWORD=a-password stet run --watch

The club is saved in data/, and its mail is printed in the terminal. Any password needs at least 8 characters.

1. Open http://127.0.0.1:8081, and sign in as admin@example.com with the password `a-password`. Press "Add languages", and then "Start with common languages". Sign out from the menu at the top right.
2. Press "Create an account", and join as Ann, with ann@example.com and a password. Enter the code that's printed in the terminal. Press "List your languages", say that she speaks English and is learning Spanish, and press "Save profile".
3. In a private window, do the same for Bo, with bo@example.com. He speaks Spanish and is learning English.
4. As Bo, press "Find a partner", "Invite" and "Send invitation". As Ann, press "Accept".
5. Say that they've now met. As Ann, press "Your meetings" and "Enter minutes". Type 40 for English and 20 for Spanish, and press "Send minutes". Her screen still says "You're level", since nothing is confirmed.
6. As Bo, press "Partners" and then "Confirm".

Both now see "Spanish is 20 minutes behind". Their next meeting opens with 40 minutes of Spanish, and ends with 20 of English. From "Your meetings", they can also propose a time, or use the timer to count the minutes as they talk.

## What's proved
SPEC.md's two rules are proved of the server:
- **Minutes count only after the other partner confirms them, and editing them cancels that confirmation.** An entry can only be confirmed as it stands, and not by whoever last wrote it. A pair's totals count each of their confirmed entries once, and no other.
- **The split adds up to the meeting's length, and no other split in whole minutes leaves the totals closer.** The language that has had less time opens.

These are proved too:
- An entry that has ever been confirmed is never deleted, and a pair's balance says how many agreed minutes their edits have left out.
- Each match fits both ways, and so does each invitation when it's sent. A partnership begins only when the person who was invited accepts.
- If two people's latest invitation was declined, its sender can't ask again for 30 days, unless the other invites them first. Recording which was the latest, and when it was declined, is only tested.
- Only the two partners change their partnership, minutes, proposal and bookings. Only a host changes the list of languages.
- A member's list of partners has only their own partnerships. It has each one that has ever begun, once, as current or past.
- A booking has the time, length and place that one partner proposed and the other accepted. That it then stays booked is only tested.
- No member has two bookings that overlap. For two with the same partner, that rule is checked on every change.
- On the page, tapping a timer 12 hours or more after its last tap changes nothing.

The proofs trust Stet's store and sign-in, and say nothing of a call that panics, or of what another release saved.

## What's only tested
- The page draws what the server sends, and sends back the figures that the member saw. The timer's minutes and its own copy of the split are tested, and so are the days that forms fill in.
- Typed and shown times follow the club's time zone, even when its clocks change.
- Most proper requests succeed, and nothing is left off the other lists.
- No reply gives an outsider someone's profile, address, messages, minutes or meetings. Those tests don't compare timing or mail.
- Accounts, mail, reminders and what erases a timer work as NOTES.md says. A pair can't enter one day twice.
- The app copes with screens that are out of date, two people acting at once, lost replies and a crash, and it opens a club that an earlier release saved.

## Known limits
- After a partnership ends, its last meeting can't be entered, and an edited entry stays out of the totals unless it's confirmed.
- A past partner who invites and withdraws leaves their message on the pair's screen.
- Nobody is mailed when their partner is disabled, or when their unconfirmed entry is deleted.
- A timer that's last tapped after a late booking has ended can fill in the next day.
- Any day that a form fills in is a guess, so check it. A meeting that's confirmed under two days counts twice.
- A right-to-left language name can jumble the sentence under the split.
- Turkish capitals can list a language twice.
- A doubled space, or a look-alike letter from another alphabet, can list one twice too. A host can rename or retire either copy, but can't merge them.
- A mail can arrive twice, if the server is killed or the relay goes down just as it's taken.

## Working on it
NOTES.md has the rules, and AGENTS.md says where things are. Every change has to pass these:

    stet prove --thorough
    stet test --thorough --scripts

After a change to the saved types, run `stet accept`. slow/release.sh makes two releases of HEAD, one with joining open and one by invitation.

The page uses Stet's look, data tables, MultiSelect, dialogs, menus, toasts and icons. It leaves out tabs and tooltips, since each screen is short, and many members will be on phones. Booked meetings are a plain list and not a data table, since they have one order and no columns. The scales and the split's bar are drawn by hand, as there's no part for charts.

## Putting it online
Stet's pages are experimental, and `stet doc KNOWN.pages` lists their known bugs.

Anyone who confirms an email address may join. To require invitations instead, set `anyone_may_join` to `false` in share/joining.stet before you build. A host then invites each new member from the People screen, and those who have already joined keep their accounts.

For a hosting service, run `stet release --verify --target x86_64-linux-gnu` and then `stet deploy docker`, which adds a Dockerfile and out/backup. Ship everything in out/, and give it these settings. `stet doc DEPLOY BACKUPS` has the rest.
- HOST=0.0.0.0 serves other machines, and PORT is 8080 by default. HOSTS lists the names that people call it by, separated by commas, such as notes.example.com or a router's nas.lan or nas.fritz.box. The server refuses any other, apart from an address or a local name such as localhost.
- STET_BEHIND_PROXY=https says that a proxy in front of it handles TLS. With no proxy, as on a local network, set it to `none`. Passwords and cookies then travel unencrypted.
- DATA is the folder that it saves in, which has to be on a disk that lasts. After the first start, set DATA_THERE=1, so that it won't start empty if that disk is missing. Back it up with `out/backup --from FOLDER --to NEW_FOLDER`, and never with cp.
- TIME_ZONE is the club's time zone, by its IANA name, such as America/New_York. Meetings are typed, shown and mailed in it, whatever a member's device is set to. Without it the zone is UTC, and the server won't start with a name that it doesn't know. Set it before anyone books: a saved meeting keeps its instant, so in another zone it shows another clock time. The zones' rules are built in, so build again with a newer Stet if yours change.
- ADMIN_EMAIL and ADMIN_PASSWORD add an admin. Use an address that's yours, since its mail can reset the password. If no admin can sign in, a new address adds another.
- SMTP is the mail relay's HOST:PORT, and SMTP_LOGIN is user:password@HOST if it needs a login. MAIL_FROM is the sender's address, and SITE_URL is where a mail's links lead.
