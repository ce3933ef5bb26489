# Pay Ranges Among Peers

This web app lets the members of a professional association learn what their work pays, without showing each other their own pay. Once a year an organizer opens a round, and each member enters a job type, their years of experience and their pay.

When the round closes, the app merges neighboring years of experience into bands of at least five people, and charts each band's rounded median. A job type with at least 20 entries also gets a usual range around each median. Members see their own pay as a private dot, and can compare one round with another.

## Running a round
With Stet and Node 22.15 or later, start the server from this folder:

    ADMIN_EMAIL=you@example.com ADMIN_PASSWORD=a-long-password stet run

It saves its data in data/. Until you set up mail, it prints each mail in this terminal and doesn't send it. In this example you play five editors, since that's the fewest that can be published.

1. Open http://127.0.0.1:8080, and sign in with that address and password. You're the first organizer.
2. Under **Organize**, choose **Job types**, and add one with the title Editor.
3. Choose **Rounds**, set the deadline to tomorrow, and press **Open the round**.
4. Choose **People**, and invite Ann, Bo, Cy and Di, as ann@example.com and so on. Each invitation appears in the terminal, with its link between quotation marks:

       mail: not sent, to "ann@example.com": "You're invited"
       mail:   "http://127.0.0.1:8080/reset#…"

5. Under **This round**, choose Editor, enter 3 years and 40,000, and press **Add my entry**.
6. Open Ann's link, set a password such as a-long-password, and sign in with it as ann@example.com. Enter Editor, 3 years and 42,000. Do the same for Bo, Cy and Di, with 44,000, 46,000 and 48,000.
7. Sign out from the menu at the top right, and sign in as yourself. Under **Organize**, press **Close now**, and then **Close and publish**. A round also publishes itself at its deadline.
8. Under **Results**, open Editor. It has one band, "0+ years", with 5 people and a median of $44,000. Your own dot is $4,000 below that.

People can also create an account themselves, and then wait for an organizer to let them in under **People**. Every member can read the results, whether or not they entered. If a round has been spoiled or opened by mistake, **Call off** deletes it and its entries.

Any organizer can demote, disable or remove any other. To remove someone, disable them between rounds, and choose **Remove for good** in their menu. That deletes their account, ends their links and codes, drops their waiting mail and frees their address, and they aren't told. Their entries stay, without a name, so no result changes.

[NOTES.md](NOTES.md) has the rest of the rules.

## What's proved
`stet prove --thorough` proves these for every input.

- **The bands are right.** A job type has bands just if it has at least five entries. They cover each year of experience once, each holds at least five entries, and none is wider than it has to be. Each band's figure is its median, to the nearest 1,000.
- **The ranges leave few people out.** Bands have ranges just if their job type has at least 20 entries, and their round was opened since there have been ranges. Each range includes its median. Fewer than a quarter of the job type's entries are below their band's range, and fewer than a quarter are above.
- **Results come from all of their round's entries, and from no others.** There are none until the round is frozen. It never reopens, and they never change.
- **Your entry is yours.** Only you can make, change or withdraw it, and only while its round is open. You can always do so then, unless your screen is out of date or the job type isn't on offer. It's saved as you sent it. Nobody else can remove it, except by calling off the whole round.
- **Your entry is secret.** Apart from a closed round's results, no reply or refusal depends on what someone else entered, and only those results and the turnout depend on whether they did. This covers the calls that src/secrecy.tests lists as proved.
- **Only an organizer runs a round.** Nobody else can change job types, open a round, move its deadline, close it, call it off or publish one that waits. An organizer whose screen is up to date can always end a round that's open or waiting. At most one round is unpublished, all use the same currency, and no title changes during one.
- **A call-off touches no other round,** and a request that names the called-off round is refused in a later one.
- **Only someone who is disabled can be removed,** and never during a round. A removal leaves every other account, and every entry and result, as it was. Withdrawing an invitation is the only other way to delete an account.
- **Members are sent what was saved.** They get every published round and no other, each with their own entry, and a newcomer gets none. A chart is given those bands, and a scale with room for them, and the band that's picked as yours covers your years.

The store also checks its rules at every change. Two are only checked there: that only an organizer sets someone else's name, and that no two job types share a title.

## What's only tested
`stet test --thorough --scripts` tests the rest, and needs Chromium for some of it.

- Tests check the exact ends of each range, the order of the results, and that data from before there were ranges still opens.
- They check what a deadline, a restart, a crash or a restore sets off, including when a round waits.
- They check accounts and mail, including that only an organizer can give a role or remove someone.
- They check that no entry is given away by mail, by live updates, or by the calls that the proof of secrecy leaves out.
- They check which refusal a request gets, that other valid requests are accepted, and what happens when requests race.
- They check what the page draws, says and sends, including "Hide my pay" and which round a request names.

## Limits
### Privacy
- **Your privacy depends on the others being real colleagues.** The app can't tell false accounts from real ones, so organizers are trusted. Four accounts that agree on what to enter can learn a fifth person's pay to the nearest 1,000, and nine can learn their exact years too. Someone with two addresses counts twice.
- **A published figure can reflect one unnamed person's pay.** The median of an odd number of people is one person's pay, rounded. A range's end can give it to within 1% of their band's median, and nineteen accounts that agree can choose whose it is, and learn it to within 10.
- Nothing names who has entered, but someone who knows who could have may tell from each band's count, or from the turnout. That moves at every fifth entry, and a member who adds and withdraws their own can tell when it's one short.
- Entries aren't encrypted, so whoever can read the server's files or backups can read them. Its log shows who entered, and when.
- An entry that's withdrawn or called off can stay in those files for a while (`stet doc STORE.erasing`), and a removed account for a day. Both stay in earlier backups, which can tie a removed person to their entries again. The log keeps their id and any mail that it printed. If ADMIN_EMAIL added them, a hash of that address stays too.
- Someone who is disabled can't withdraw their entry, so it still counts.

### Restores
- A restore loses everything that was saved after the backup. Old entries and passwords come back, and so do called-off rounds and people who were disabled, demoted or removed. Mail that was waiting can be sent again.
- A request from before a restore can't be told from one for a round that's opened after it.
- The server can't tell an outage from a restore, and mails nobody that a round is waiting.
- Restores are tested with copies of the server's files, and not with backups by out/backup.

### Mail and accounts
- News is dropped if the relay refuses it with a plain 550, and mail that's held up can arrive out of order. A mail that's already being handed to the relay still goes to someone who is removed.
- A removed organizer's invitations still work.
- Enabling an invited person mails no new link, so invite them again.

### Results and the page
- Two titles can look alike, or one look blank, through unusual characters such as the blank Braille one.
- On a phone, long amounts and the years of many rounds can run together.
- A year with no round gets the words for "no results yet", and "My pay" links a retired, unpublished job type to no results.
- A browser that's set to German refuses "61.250" as pay.
- A round that was opened before there were ranges shows medians only.
- Stet's pages are experimental, and `stet doc KNOWN.pages` lists their known bugs.

### The proofs
- They take Stet's store and sign-in on trust, go by each account's role, and count entries and not people.
- They say nothing about a call that panics, or about what an earlier release saved. The proof of secrecy also leaves out what's saved in accounts, and how long a reply takes.

## Hosting it
Run `stet release --verify --target x86_64-linux-gnu` and then `stet deploy docker`, which adds a Dockerfile and out/backup. Ship everything in out/, and give it these settings. `stet doc DEPLOY BACKUPS` has the rest.

- HOST=0.0.0.0 serves other machines, and PORT is 8080 by default.
- HOSTS lists the names that people call it by, such as pay.example.com, separated by commas. The server refuses any other, apart from an address or a local name such as localhost.
- STET_BEHIND_PROXY=https says that a proxy in front of it handles TLS. With no proxy, set it to `none`, and passwords and cookies then travel unencrypted.
- DATA is the folder that it saves in, which has to be on a disk that lasts. After the first start, set DATA_THERE=1, so that it won't start empty if that disk is missing.
- ADMIN_EMAIL and ADMIN_PASSWORD add an organizer. Use an address that's yours, since its mail can reset the password. If no organizer can sign in, a new address adds another.
- SMTP is the mail relay's HOST:PORT, and SMTP_LOGIN is user:password@HOST if it needs a login. MAIL_FROM is the sender's address, and SITE_URL is where a mail's links lead.

### Outages and restoring
If a round's deadline passes while the server is stopped, the round waits, frozen, until an organizer publishes it or calls it off under **Organize**. Tell the organizers, and say whether it was an outage or a restore.

Back up with `out/backup --from FOLDER --to NEW_FOLDER`, and never with cp. To restore a backup, follow these steps:

1. If it has an open round whose deadline is near, keep the server stopped until that has passed, so that the round can't publish itself.
2. Restore it as `stet doc BACKUPS` says, and start the server.
3. At once, call off any unpublished round that came back, even one that's still open. It may hold pay that was withdrawn, or have been called off or published already, and comparing two results can give away someone's pay.
4. Ask everyone to reload the page before you open another round.

## The code
Start at src/state.stet, which has the data, and src/access.stet, which says who sees what. The other files in src/ export what the screens in site/src/ call, and both sides use share/. [AGENTS.md](AGENTS.md) says what a change has to keep to. `stet run --watch` serves your edits as you make them, at http://127.0.0.1:8081.

The page uses Stet's look, data tables, dialogs, tabs, menus, toasts and tooltips. The charts are plain SVG, since there's no part for those. It leaves out the combobox, since the job types are few and a member should see them all before choosing.
