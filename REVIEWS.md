# Reviews

## 2027-01-08, at d021fe4
I found four bugs. None shows one member's entry to another, or gets a band, median or range wrong.

**What I tried**
- **Results, on the built server.** 26 rounds of random entries from 130 members, with ties, gaps and the limits of years and pay, all matched a separate model. In nine of them the close raced the entries, and in five the server was killed and restarted.
- **Callers.** A visitor, a newcomer, repeated calls, figures past the limits, and two organizers demoting each other at once. The live updates didn't show a watcher when someone entered.
- **Accounts.** Removing and rejoining with capitals and accents in the address, old codes and links, and changing ADMIN_EMAIL.
- **Faults.** A server that was down at the deadline, a second server on the same folder (it waits), a data file cut short (it refuses to start), and a relay that refused 11 of 42 addresses (the rest were mailed).
- **The page.** Pay typed in 21 ways under eight languages, deadlines at the clock changes and in 9999, odd titles and addresses, a shared browser, a session that ends while typing, and charts and comparisons at desktop and phone widths.

### Bugs, worst first
**1. A late deadline move or withdrawal, meant for a round that was called off, acts on the next one.**
- *Input.* The 2027 round closes at 10:00. Olga, an organizer, types 9:10 as its new deadline, and her connection drops. Another organizer calls the round off, and opens 2027 again with the same deadline. Olga, who still sees the old round, presses "Move the deadline", and her connection comes back three seconds later.
- *Right answer.* A refusal. README.md said that a request made for a called-off round can't change an entry in a later one, or end it. NOTES.md says so of a change, a close and a call-off.
- *What it did.* It moved the new round's deadline, and published that round at 9:10. That can't be undone, and the year can't be run again.
- *Likewise,* Ann's `entries.withdraw` for the first round is held up, and she enters the same job type, 3 years and 61,250 in the second. The old request then gets 200, and deletes her new entry. I saw this one through calls, and not through the page.

**2. With "Hide my pay" on, a notice shows the member's pay over the chart.**
- *Input.* Press "Hide my pay" and then "Change", type 64250 as the pay, and don't save. Let the deadline pass, and open Results and then the job type's chart. The form that adds an entry does the same.
- *Right answer.* No pay on the screen. NOTES.md says that it's taken off every screen "apart from the form for their entry", and that the chart is the one that a non-contributor sees.
- *What it did.* It showed "This page has changed, and your text may not have been saved. You had typed: “64250”". That followed the member from screen to screen, and was still over the chart ten minutes later.

**3. A title can be made to read differently during a round.**
- *Input.* Five members enter "Engineer IV". An organizer rewords it to `Engineer \u{202E}IV\u{202C}`, which has a right-to-left override, and closes the round. This takes an organizer who means to do it.
- *Right answer.* A refusal, as a plain "Engineer VI" gets. Rule 15 says that my pay is published under a title that reads as it did when I chose it.
- *What it did.* It accepted the title, and Chromium drew "Engineer VI pay in 2027" over their pay.

**4. News that a round has opened is still sent after its call-off, if its year is open again.**
- *Input.* With the relay down, open 2027, call it off and open it again. Then bring the relay back.
- *Right answer.* One mail about the call-off, and one about the opening. NOTES.md says that news of an opening is dropped if the round ends before it can be sent.
- *What it did.* The member got the call-off, and "The 2027 pay round is open" twice.

### For the owner to decide
These are gaps that README.md or NOTES.md already names, and that could hurt a member.
- **One person can be a whole band.** One address was invited, entered, and was disabled and removed, five times in a round. The app published that pay as the median of "5 people". Rule 6 holds only for entries. This bears on the open question in NOTES.md.
- **Removal lets an organizer hide their false accounts.** I used one address four times in that way, entering 1,000 twice and 10,000,000 twice. The median, 121,000, was the only real member's 121,250. All four accounts were gone before the close, so another organizer would find nothing under People to make them call the round off. The project's own tests show that more false accounts give exact years, and pay to within 10.
- **Someone who is disabled can't withdraw.** They're signed out at once, so their entry in the open round counts whether they like it or not.
- **A removed person's entries stay in the server's files,** unencrypted, and the log keeps their id and when they entered. An earlier backup, or mail that was printed in the log, can give the name back.

### Smaller things
- On a phone 360 pixels wide, "CHF 121,250" runs into "CHF 121,000" above the chart, and the last digit is cut off. A title that's one 60-letter word runs out of its card.
- A German or French browser refuses both "61.250" and "61,250" as pay, though the form's message writes "1,000". Nothing that I typed was saved as a wrong amount.
- `/results?year=2001`, for a year with no round, says that results appear once a round has closed, though others have.

## 2027-01-08, second review, at befdbe2
I looked where the review above didn't, and found two more bugs. The first takes a restored backup, and the second is slight. The app's code hasn't changed since that review, so its four bugs still stand.

**What I tried**
- **Backups.** Restoring one from before a call-off, a withdrawal and a last entry. This copy of Stet can't make out/backup, so each was a copy of the stopped server's folder.
- **Size.** 3,000 members, 60 job types and 20 full rounds. A close took about 30 ms, a restart half a second, and the server about 110 MB. With 300 callers following changes and 3,001 mails going out, an entry and a read of the results took at most 66 ms.
- **Screens that the server draws.** None of 2,050 pages, fetched by 41 callers at once, had another member's pay or address. Titles with HTML in them stayed text. With "Hide my pay" on, a reload never painted the pay, even when the scripts were slow, stalled or blocked.
- **The page, in Chromium.** 122 comparisons, reached by switching rounds, had the tables and dots that the server sent. I also tried double clicks and taps on the waiting list, sending a form before the script had come, retiring a job type while it's chosen, editing on two devices, and signing out while offline, in another tab or before Back.
- **Accounts and mail.** Invitations that are disabled or sent to a taken address, odd addresses, a changed password, four forms of SITE_URL, a relay's sending limit, and outages of days. Old stamps and wrong digests didn't get the live updates to show that someone had entered.

### Bugs, worst first
**5. Restoring a backup publishes a round that was called off, or pay that was withdrawn.**
- *Input.* Ann enters 121,250, and four false accounts enter 1,000, 1,000, 10,000,000 and 10,000,000. A backup is taken, and then an organizer calls the round off. After its old deadline, the server is started on that backup.
- *Right answer.* Nothing is published until someone has had the chance to call it off again. Members were mailed that their entries had been deleted, and a call-off is their one protection from false accounts. A restore has to lose later changes, but README.md warns only that it brings back removed people.
- *What it did.* Within three seconds of starting, it had published a median of 121,000, which is Ann's rounded pay, and mailed everyone "The 2027 pay results are in". That can't be undone.
- *Likewise,* five editors enter 40,000, 45,000, 50,000, 60,000 and 70,000, and a backup is taken.
  - The one at 50,000 withdraws, and the round closes with Editor unpublished. The restore published it, with that member's 50,000 as the median.
  - Or a sixth enters 56,400, and the round publishes 53,000 from 6 people. The restore published 50,000 from 5, and mailed everyone again. Rule 5 says that results never change, and whoever saw both can tell that the late entry was at least 55,000 or so.

**6. Two job types can have titles that look the same, and one can have none.**
- *Input.* List "Data Analyst", then `Data Analyst\u{2800}`, and then `\u{2800}` alone. That's the blank Braille character, which people paste to get an empty name. This most likely takes an organizer who means to do it.
- *Right answer.* "There's already a job type with that title." and "Enter a title.", as other blank characters get. NOTES.md says that no two share a title, whatever its spaces or invisible characters.
- *What it did.* It accepted all three. The results had two cards headed "Data Analyst", with different medians, and one with no heading.

### For the owner to decide
- **Mail can be dropped with only the log to show it.** With the relay down for 80 hours, neither the news of a 30-day round nor an invitation ever arrived, though both did after 48 hours. A relay that answered "550 Message rejected: hourly limit reached" for a moment left 9 of 14 members untold. Three limits that came with a status code, such as 5.4.5, were retried. An organizer can't send the news again, and NOTES.md gives only the round's end as a reason to drop it.
- **An organizer's invitations outlive them.** One invited a second address as an organizer, and was then disabled and removed. The link still worked, and made a new organizer. People lists the invitation, but not who sent it.

### Smaller things
- Disabling an invited person ends their link, and enabling them sends no other. They're still listed as "Invited", and "Get a new link" mails nothing, so they have to be invited again.
- In "My pay", the year of an entry whose job type was retired and unpublished links to "There are no results for that job type and year."
- On a phone 390 pixels wide, the years under the chart in "My pay" touch at nine rounds, and can't be read at twenty.
