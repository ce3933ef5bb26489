# Pay Ranges Among Peers

Members of a professional association pool their pay once a year. When a round closes, neighboring years of experience are merged until each band has five people, and each band's rounded median is charted. Contributors see their own pay as a private dot, lay one round over another, and follow their pay from year to year. [NOTES.md](NOTES.md) has the rules, and what they can't protect against.

## Starting it
    ADMIN_EMAIL=you@example.com ADMIN_PASSWORD=a-long-password stet run --watch

That needs Node 22.15 or later. Open http://127.0.0.1:8081 and sign in with those details, as the first organizer. Under Organize, list some job types, invite people or let in those who join, and open a round. Until you set up mail, the server prints it. Any organizer can demote or disable any other.

## What's proved
`stet prove` shows these, taking Stet's store and sign-in on trust.
- **The bands** (share/bands.stet, src/publishing.stet). A job type has bands just when it has five entries, and they come from its entries alone. They cover each year of experience once, each holds at least five people, and none could end sooner without being short or leaving a short remainder. Each figure is its band's median to the nearest 1,000 (share/pay.stet).
- **Every change to the saved data** (src/rules.stet). Only a member can have an entry, only they can change it, and only while its round is open. A round has no results until it's frozen, and never reopens, and its results never change. At most one round is open. Only an organizer changes job types, or opens a round or changes when it ends.
- **Secrecy** (src/secrecy.stet). Apart from the bands that were saved at a close, the two queries that return entries give you the same answer whatever anyone else has entered. The compiler also checks that only two functions can look inside an entry: one gives you your own, and the other builds a round's results.

## What's only tested
`stet test --scripts` tests these. Some of it needs Chromium.
- That closing a round gathers just that round's entries and saves their bands, and that a deadline closes it.
- That an entry is saved as it was typed, and that what should be allowed is accepted.
- That no other reply gives an entry away, and that visitors and newcomers get no results.
- Races, stale screens, lost replies, crashes, accounts and mail.
- Everything on the page, including its figures and where the charts draw them.

Entries aren't encrypted, so whoever can read the server's files or backups can read them. Its log shows who entered, and when.

## The code
Start at src/state.stet, which has the data, and src/access.stet, which says who sees what. The other files in src/ export what the screens in site/src/ call. Both sides use share/.

The page uses Stet's look, data tables, dialogs, tabs, menus, toasts and tooltips. The charts are plain SVG, since there's no part for those. It leaves out the combobox, since the job types are few and a member should see them all before choosing.

## Putting it online
Stet's pages are experimental, and `stet doc KNOWN.pages` lists their known bugs.

For a hosting service, run `stet release --verify --target x86_64-linux-gnu` and then `stet deploy docker`, which adds a Dockerfile and out/backup. Ship everything in out/, and give it these settings. `stet doc DEPLOY BACKUPS` has the rest.
- HOST=0.0.0.0 serves other machines, and PORT is 8080 by default. HOSTS lists the names that people call it by, separated by commas, such as notes.example.com or a router's nas.lan or nas.fritz.box. The server refuses any other, apart from an address or a local name such as localhost.
- STET_BEHIND_PROXY=https says that a proxy in front of it handles TLS. With no proxy, as on a local network, set it to `none`. Passwords and cookies then travel unencrypted.
- DATA is the folder that it saves in, which has to be on a disk that lasts. After the first start, set DATA_THERE=1, so that it won't start empty if that disk is missing. Back it up with `out/backup --from FOLDER --to NEW_FOLDER`, and never with cp.
- ADMIN_EMAIL and ADMIN_PASSWORD add an organizer. Use an address that's yours, since its mail can reset the password. If no organizer can sign in, a new address adds another.
- SMTP is the mail relay's HOST:PORT, and SMTP_LOGIN is user:password@HOST if it needs a login. MAIL_FROM is the sender's address, and SITE_URL is where a mail's links lead.
