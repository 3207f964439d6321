# Fair Language Partners

A language exchange for a library's conversation club. Members list the languages that they speak and are learning, see who fits them both ways, and invite one. After a meeting, one partner enters the minutes spent in each language, by hand or from the timer, and the other confirms them. The app then says which language should open their next meeting, and how to divide it. Hosts manage the language list and the accounts.

## Starting it
It's written in Stet. Its tests and `stet run --watch` need Node 22.15 or later.

    ADMIN_EMAIL=you@example.com ADMIN_PASSWORD=… stet run --watch

Open http://127.0.0.1:8081, sign in as that admin, and add some languages. Anyone else can then join. Until mail is set up, their codes are printed in the terminal. Admins make other people hosts, and can demote or disable each other.

    stet prove --thorough
    stet test --thorough --scripts
    stet accept    # after a change to the saved types

## What's proved
- **The split.** For any totals and length, it adds up to the length, and no other split in whole minutes leaves the totals closer. The language that has had less time opens, and gets the larger part.
- **The totals.** Adding up a list of entries gives the minutes of just the confirmed ones. Finding a pair's entries, and passing their totals on to the split, are only tested.
- **Confirming.** No request can leave an entry confirmed, except by the partner who didn't last write it confirming it unchanged. So an edit cancels a confirmation. No request can delete an entry that has been confirmed, and only a new confirmation replaces the figures that were last agreed.
- **Partners.** An invitation fits both ways when it's sent, and only the person who was invited can begin the partnership. A partnership is never removed, and its people and languages never change.
- **Who changes what.** Only the two partners change their partnership, minutes and plan. Only its owner changes a profile, and only a host changes the language list.

The last three are also checked on every write. They say what can't happen, so that a proper request succeeds is only tested.

## What's only tested
- Who sees what. Minutes and plans are private rows, and the compiler checks that only one access function and the rules can open them. Tests compare what outsiders are sent when a secret differs.
- Out-of-date screens, two people acting at once, lost replies and a crash.
- The list of matches, the limits on dates, one entry a day, one open partnership for two people, and going on from the old totals after starting again.
- Accounts, mail, and everything on the page, including the timer.

## Finding your way
NOTES.md has the rules and the open questions. share/fairness.stet works out the split. The server is in src/, where rows/ has the saved types, rules.stet has what every change has to obey, and access.stet says who may do what. The page starts in site/src/app.stet.

The page uses Stet's look, data tables, MultiSelect, dialogs, menus, toasts and icons. It leaves out tabs and tooltips, since each screen is short, and many members will be on phones. The scales and the split's bar are drawn by hand, as there's no part for charts.

## Putting it online
Stet's pages are experimental, and `stet doc KNOWN.pages` lists their known bugs.

For a hosting service, run `stet release --verify --target x86_64-linux-gnu` and then `stet deploy docker`, which adds a Dockerfile and out/backup. Ship everything in out/, and give it these settings. `stet doc DEPLOY BACKUPS` has the rest.
- HOST=0.0.0.0 serves other machines, and PORT is 8080 by default. HOSTS lists the names that people call it by, separated by commas, such as notes.example.com or a router's nas.lan or nas.fritz.box. The server refuses any other, apart from an address or a local name such as localhost.
- STET_BEHIND_PROXY=https says that a proxy in front of it handles TLS. With no proxy, as on a local network, set it to `none`. Passwords and cookies then travel unencrypted.
- DATA is the folder that it saves in, which has to be on a disk that lasts. After the first start, set DATA_THERE=1, so that it won't start empty if that disk is missing. Back it up with `out/backup --from FOLDER --to NEW_FOLDER`, and never with cp.
- ADMIN_EMAIL and ADMIN_PASSWORD add an admin. Use an address that's yours, since its mail can reset the password. If no admin can sign in, a new address adds another.
- SMTP is the mail relay's HOST:PORT, and SMTP_LOGIN is user:password@HOST if it needs a login. MAIL_FROM is the sender's address, and SITE_URL is where a mail's links lead.
