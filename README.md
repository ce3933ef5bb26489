# Pay Ranges Among Peers

Members of a professional association pool their pay once a year. When a round closes, neighboring years of experience are merged until each band has five people, and each band's rounded median is charted. A job type with at least 20 entries also gets a usual range around each median, taken from the spread of the whole job type. A round that was opened before there were ranges promised medians only, and never gets them. Contributors see their own pay as a private dot, lay one round over another, and follow their pay from year to year. [NOTES.md](NOTES.md) has the rules, and what they can't protect against.

**Your privacy also depends on the others being real colleagues.** People who agree on what to enter, or an organizer with false accounts, could work out your pay and your years of experience from the results. The app can't tell false accounts from real ones, so organizers are trusted. One who finds that a round has been spoiled can call it off, which deletes its entries.

**A range's end can reflect one unnamed person's pay, to within 1% of their band's median.** That can be closer than the 1,000 to which a median is rounded, and people who agree on what to enter could choose whose pay it is.

**Two titles can still look alike, or one look blank,** through unusual characters such as the blank Braille one. The app doesn't try to catch them all.

## Starting it
    ADMIN_EMAIL=you@example.com ADMIN_PASSWORD=a-long-password stet run --watch

That needs Node 22.15 or later. Open http://127.0.0.1:8081 and sign in with those details, as the first organizer. Under Organize, list some job types, invite people or let in those who join, and open a round. Until you set up mail, the server prints it. Any organizer can demote, disable or remove any other.

## Removing someone
Under People, disable them, and then choose "Remove for good" in their menu. That can't be undone, and they aren't mailed about it. Nobody can be removed from a round's opening until it's published or called off, so one address can't enter twice, and false accounts stay in sight. **Someone with two addresses still counts twice.**
- **It deletes** their account, with their name, address, password and role. Any link or code that they were sent stops working, and mail that's waiting for them is dropped, unless it's already being handed to the relay. Their address is free for a new account, which has nothing from the old one.
- **It leaves their entries,** under an id that no longer has a name or an address. Nobody else may remove an entry, since an organizer mustn't choose who is in a band. So published results don't change. No screen shows those entries to anyone. Someone who wants theirs out of the open round has to withdraw it before they're disabled.
- **What's deleted can linger** in the server's files for a day, and stays in earlier backups, which can tie that id to them again. Restoring such a backup brings them back. The log keeps their id, and any mail that it printed. If ADMIN_EMAIL added them, a hash of that address stays too, so that a restart doesn't add them again.

## Outages, and restoring a backup
If a round is unpublished and past its deadline when the server starts, it waits, frozen, until an organizer publishes it or calls it off under Organize. The server can't tell an outage from a restore, and mails nobody that a round is waiting, so tell the organizers which it was.

**A restore loses everything that was saved after the backup.** Later entries, rounds, results and accounts are gone. Entries that were changed or withdrawn, rounds that were called off, and people who were disabled, demoted or removed come back as they were, and so do old passwords. Mail that was waiting can be sent again.

**So after a restore, call off any unpublished round that it brings back, even one that's still open.** An open one would otherwise publish itself at its deadline, so do that at once, and if the deadline is near, let it pass before you start the server. The round may have been called off, may hold pay that was withdrawn, or may already have been published with other entries, and comparing two results can give away someone's pay. The count of call-offs goes back too, so a request from before the restore can't be told from one for a round that's opened after it. Ask everyone to reload before you open one.

## What's proved
`stet prove` shows the rules below, taking Stet's store and sign-in on trust. They share these limits:
- The proofs count entries, and not people. Someone with several accounts counts once for each entry.
- They go by each account's role. That only an organizer can give a role is only tested.
- They say nothing about a call that panics, or about what an earlier release saved.

The rules are these:
- **The bands** (share/bands.stet, share/pay.stet). A job type has bands if it has at least five entries, and otherwise has none. They cover each year of experience once, and each holds at least five entries. None could end sooner without having fewer than five, or leaving fewer than five after it. Each band's figure is its median, to the nearest 1,000.
- **The usual ranges** (share/ranges.stet). Every band has one if its round publishes ranges and its job type has at least 20 entries, and otherwise none does. Ranges change nothing else about the bands, and each includes its median. Fewer than a quarter of the job type's entries are below their band's range, and fewer than a quarter are above. That a range has exactly the ends that NOTES.md describes, and is no wider, is only tested.
- **A round's results** (src/publishing.stet). They list each job type once, unless it's retired and has fewer than five entries. Its bands and ranges come from all of its entries in that round, and from no others. An organizer's close always saves these results, and nothing can save different ones.
- **Every change to the saved data** (src/rules.stet).
  - Only a member can make an entry, only they can change it, and only while its round is open. It can only be given a job type that exists and isn't retired.
  - Nobody else can remove your entry, except by calling off its round, which removes that round and all of its entries.
  - A round has no results until it's frozen. It never reopens, and its results never change.
  - A round that's waiting stays frozen, and only an organizer can publish it or call it off. No other frozen round can be called off. Nobody who is signed in can make a round wait, and none waits before its deadline. That the server looks for overdue rounds as it starts is only tested.
  - At most one round is open or waiting, and all use the same currency.
  - Every new round publishes ranges, and a round that promised medians only never does.
  - Only an organizer changes job types, opens a round, changes when it ends or calls it off.
  - No job type is deleted.
  - From a round's opening until it's published or called off, no title changes at all.
- **Which requests are accepted** (src/entries.stet, src/rounds.stet).
  - While a round is open, a member can always add one entry, change it or withdraw it, and an organizer can always close the round or call it off. While it waits, an organizer can always publish it or call it off. The exceptions are choosing a job type that isn't on offer, and acting on a screen that's out of date.
  - An entry is saved as it was sent, and only in the currency that it was sent in.
  - A call-off touches no other round.
  - A request that was meant for a called-off round is refused in a later one, whether it adds, changes or withdraws an entry, moves the deadline, closes the round or calls it off. A request names its round by the year and the count of call-offs. That the page sends the right count is only tested.
- **A removal** (src/people.stet) succeeds only for someone who is disabled at that moment, and never while a round is open or waiting. It removes their account and name and nobody else's, and leaves every entry and result as it was. Nothing else removes an account, apart from withdrawing an invitation. The rest of what a removal does is only tested.
- **What a member is sent** (src/results.stet, src/entries.stet). They get every published round and no other, each with its saved bands and ranges, and their own entry for that year. For the open round they get its deadline, its currency, whether it publishes ranges, their own entry, and the turnout, which is the number of entries rounded down to a multiple of five. If a round is waiting, they get its year. A newcomer gets none of these.
- **Secrecy** (src/secrecy.stet). Apart from a closed round's results, no reply or refusal depends on what someone else has entered, and nothing that does is saved outside their entry. Only those results and the turnout depend on whether they've entered.
  - This covers the six queries and sixteen mutations that src/secrecy.tests lists as proved. A new one needs its own proof, and that test fails until it's listed.
  - It leaves out listing, counting and inviting people, joining, signing in and out, passwords, and the page's live updates. Nor does it cover mail, what's saved in accounts, or how long a reply takes.
  - Only two functions can look inside an entry. One gives you your own, and the other builds a closed round's results.
- **The figures behind the charts** (site/src/job_round.stet, scale.stet and history.stet).
  - A job type's chart is given the bands that the server sent, and your dot only if you entered that job type. If you did and it's published, exactly one band is yours, and it covers your years.
  - A chart's scale has room for every median, dot and range that it's given.
  - In "My pay", each round's median and range are those of your own band. The median is missing only if you have no band.
  - Which round a screen picks, what it then draws, and "Hide my pay" are only tested.

## What's checked as it runs
The store checks the rules above again at every change. Two more are only checked there: that only an organizer sets someone else's name, and that no two job types share a title. Years, pay and titles are checked against their limits as a request is read.

## What's only tested
`stet test --thorough --scripts` tests these. Some of it needs Chromium.
- That a deadline sets off the close, and that results are in the order of their titles.
- That a round waits if its deadline passed while the server was stopped. Random histories of outages, backups and restores are compared with a plain model (src/outages.tests). A backup there is a copy of the server's files, and not one by out/backup.
- That the ranges are exactly those that NOTES.md describes, against a plain model.
- That rounds from before there were ranges are read as promising medians only, on data that the last such release saved (src/before_ranges.tests).
- That the other valid requests are accepted, such as opening a round or adding a job type.
- That visitors get nothing, that the routes which the proof of secrecy leaves out give no entry away, and that mail doesn't depend on who has entered.
- That only an organizer can remove someone, and can remove anyone who is disabled between rounds. That a removed account can't sign in, isn't listed or mailed, and passes nothing to a later one, and what's left of it in the store (src/removal.tests).
- Races. Six are each run in about 200 orders, and random calls that overlap are compared with a plain model (src/routes.tests).
- That two job types can't have titles that differ only in case, spacing or the usual invisible characters.
- That no notice quotes pay that's hidden, after ten ways of losing the entry form (src/hidden_pay.tests).
- Stale screens, lost replies, crashes, accounts and mail.
- What the page draws and says, including turning years and pay into positions, how you stand against your range, and the words beside the entry form. A dot is tried at every year from 0 to 60 against every edge that a band can have, and at the least and the most pay. Each screen that shows your band is read back at the edges of four bands. The label of every possible median is read back in American English. Your own band's label is measured at widths of 320, 390 and 1,280 pixels, for the narrowest bands and the longest dollar amounts.

Entries aren't encrypted, so whoever can read the server's files or backups can read them. Its log shows who entered, and when. An entry that's withdrawn or called off leaves the app at once, but can stay in those files for a while (`stet doc STORE.erasing`), and stays in earlier backups.

## The code
Start at src/state.stet, which has the data, and src/access.stet, which says who sees what. The other files in src/ export what the screens in site/src/ call. Both sides use share/.

The page uses Stet's look, data tables, dialogs, tabs, menus, toasts and tooltips. The charts are plain SVG, since there's no part for those. It leaves out the combobox, since the job types are few and a member should see them all before choosing.

## Putting it online
Stet's pages are experimental, and `stet doc KNOWN.pages` lists their known bugs.

For a hosting service, run `stet release --verify --target x86_64-linux-gnu` and then `stet deploy docker`, which adds a Dockerfile and out/backup. Ship everything in out/, and give it these settings. `stet doc DEPLOY BACKUPS` has the rest.
- HOST=0.0.0.0 serves other machines, and PORT is 8080 by default. HOSTS lists the names that people call it by, separated by commas, such as notes.example.com or a router's nas.lan or nas.fritz.box. The server refuses any other, apart from an address or a local name such as localhost.
- STET_BEHIND_PROXY=https says that a proxy in front of it handles TLS. With no proxy, as on a local network, set it to `none`. Passwords and cookies then travel unencrypted.
- DATA is the folder that it saves in, which has to be on a disk that lasts. After the first start, set DATA_THERE=1, so that it won't start empty if that disk is missing. Back it up with `out/backup --from FOLDER --to NEW_FOLDER`, and never with cp.
- ADMIN_EMAIL and ADMIN_PASSWORD add an organizer. Use an address that's yours, since its mail can reset the password. If no organizer can sign in, a new address adds another.
- SMTP is the mail relay's HOST:PORT, and SMTP_LOGIN is user:password@HOST if it needs a login. MAIL_FROM is the sender's address, and SITE_URL is where a mail's links lead.
