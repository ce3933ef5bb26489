# Notes

## Open questions
None.

## Who may do what
- **A visitor** can sign in, or ask to join.
- **A newcomer** waits for an organizer to let them in, and until then sees no job type, round or result.
- **A member** makes, changes and withdraws their own entry while a round is open. They see their own entries, and the published results whether or not they contributed.
- **An organizer** is a member who also lets people in, disables and removes them, lists the job types, and opens, closes, publishes and calls off rounds.

## Rules that always hold
1. No screen or reply shows anyone else's entry, not even to an organizer.
2. I have at most one entry in a round, and only I can make, change or withdraw it. Nobody else can remove it, except by calling off its whole round, which removes every entry in that round and touches no other.
3. Once a round has closed, or its deadline has passed, its entries are frozen, and it can't be called off unless it's waiting (rule 22).
4. There are no results until the entries are frozen.
5. A closed round never reopens, and its results never change.
6. Every published band holds at least five people.
7. Bands are built from the least experience upward. Each ends at the first year that brings it to five people, and a short final band joins the one before it.
8. A job type with fewer than five entries stays unpublished, and every other one is published.
9. The only pay that's published is each band's rounded median and its usual range. The percentages behind a range are never shown or sent.
10. There's at most one round for a year, and at most one is open or waiting at a time.
11. Only an organizer lists job types, opens a round, moves its deadline, closes it early or calls it off.
12. A round's results come from all of that round's entries, and from no others.
13. Every entry names a job type that exists. No job type is ever deleted, and a round is deleted only by calling it off.
14. Before the close, only the turnout depends on whether anyone else has entered, and nothing on what they entered. It shows every member the total of entries, rounded down to a multiple of five. Whoever watches it sees when each fifth entry arrives or is withdrawn. By adding and withdrawing their own, they can also tell when the total is one short of that.
15. My pay is published under the title that I chose. From a round's opening until it's published or called off, no title changes.
16. A round that was opened before there were usual ranges promised medians only, and never gets ranges, even if its deadline is moved. Every round opened since does, including a year that's called off and opened again.
17. In such a later round, every band of a job type with at least 20 entries has a range. No range comes from fewer.
18. Where a job type has ranges, fewer than a quarter of its entries are below their band's range, fewer than a quarter are above, and each range includes its median.
19. Only an organizer can remove someone for good, and only someone who is disabled at that moment. Withdrawing an invitation that was never accepted doesn't need that.
20. A removed account never signs in again, and no screen or reply gives its name or address.
21. A removal touches no other account, not even a later one at the same address.
22. A round that's unpublished and past its deadline when the server starts *waits*, frozen, until an organizer publishes it or calls it off. Nothing else publishes it, and no other frozen round can be called off.
23. From a round's opening until it's published or called off, no account that could have entered is removed.
24. Nothing that was meant for a called-off round acts on a later one.
25. While my pay is hidden, only the entry form shows it, saved or not.

## Other rules that a user would notice
- Experience is in whole years from 0 to 60. Pay is a whole amount from 1,000 to 10,000,000. If it's typed with a currency's sign or code, the form refuses it and says to leave that out.
- The median of an even number of people is halfway between the middle two. It's rounded once, to the nearest 1,000, and a tie goes up. The median of an odd number is one person's pay, so a round salary isn't blurred, though nothing says whose it is.
- Ranges come from the same entries as the medians. Each entry's pay is taken as an exact percentage of its own band's rounded median, and k is a quarter of the job type's entries, rounded up. The low percentage is the kth lowest, rounded down to a whole percent, and at most 100. The high one is the kth highest, rounded up, and at least 100.
- A band's range runs from its median times the low percentage, rounded down to a multiple of 1,000, to its median times the high one, rounded up to a multiple of 1,000. It never goes under 1,000 or over 10,000,000.
- The words beside the entry form say what that round will publish. Between rounds, they say what the next one will. A tab that was loaded before there were ranges has the old words, so it's asked to reload before it can show a new round.
- Organizers are trusted, since the app can't tell false accounts from real ones. Four accounts that agree on what to enter can learn a fifth person's pay to the nearest 1,000, and nine can learn their exact years too. Nineteen can learn a twentieth's pay from a range's end, to within 1% of a median that they choose, which can be to within 10. So the welcome page and the form that adds an entry warn that they "could work out your pay and your years of experience from the results".
- The secret is what someone entered. Nothing names who has entered, but the turnout and each band's count are shown, and someone who knows who could have entered may tell from those.
- The first band starts at 0 years and the last has no upper end, so neither shows the least or the most experience that anyone entered. Years that nobody entered belong to the next band up.
- People with the same years of experience are always in the same band.
- No two job types share a title, whatever its case, its extra spaces or the characters that Unicode calls invisible. One can be retired, but not deleted.
- From a round's opening until it's published or called off, any change to a title is refused, even of its case or spacing. Notes, adding, retiring and restoring are always free.
- A round can be for any year from 2000 to next year, in any order, so last year's pay can be collected in January.
- The first round sets the currency, and every later one uses it too. If it's called off, it can be opened in another.
- A retired job type takes no new entries. Those that it already has in the open round still count, and can be changed.
- The entry of a member who is later disabled still counts, since an organizer mustn't choose who is in a band, and they can't withdraw it. A removed person's entries stay, in every round.
- A round closes and publishes itself at its deadline, if the server is running then.
- While a round waits, members read "The 2027 round has closed, and is waiting for an organizer." on "This round", and on Results if that has no round to show. Opening a round is refused with the same words. Organizers also read "If the server was restored from a backup, call this round off." Nobody is mailed that it's waiting.
- Publishing a round that waits, or calling it off, asks first, and the first organizer to confirm decides. Its results give its deadline as the time that it froze. A close or a call-off that was sent while it was still open is refused.
- Any open or waiting round can be called off. Its entries are deleted, nothing is published, and its year is free. The confirmation and the reply are the same whether or not anyone had entered.
- A year that's opened again starts empty, and so does its form. An entry, a change, a close or a call-off that was meant for the earlier round is refused. So is a withdrawal or a move of the deadline, with "That round was called off."
- Results keep each job type's title as it was when the round closed. An unpublished job type doesn't show how many entries it had, and isn't listed if it was retired. "My pay" then shows an entry in it under its present title.
- A comparison gives the other round's title beside its year, in the legend and above its table, unless the two differ only in case, extra spaces or invisible characters.
- A job type's chart, its tooltips and its table give each band's range, and the words under the chart say what the ranges are, or why there are none. In a comparison, each table has its own round's ranges, and the chart draws only the shown round's. The small charts on cards and the chart in "My pay" draw none.
- A contributor is told that they're within their band's range, which includes both ends, or how far outside it they are. That's on their job type's screen, on "Where you stood" and in "My pay", whose table also gives the range. With no range, those say nothing of it.
- The overview gives a job type's lowest and highest median as "Medians from $40,000 to $80,000", or as "Median $46,000" if they're the same.
- "Hide my pay" takes a member's own pay, their dot and how they stand against the range off the screens on that device, apart from the form for their entry. That includes pay that they typed and didn't save. So meanwhile no notice quotes lost typing, from any form, and it says "What you had typed may not have been saved." instead. It lasts until they undo it, even if they sign out.
- A member's own band always has its median and years on a job type's chart, above its bar. Another band that's too narrow leaves those to its tooltip and the table. With "Hide my pay" on, the chart is the one that a member who didn't enter sees.
- A chart shortens an amount, as in $68K, only where that doesn't round it.
- If two organizers answer the same newcomer on the waiting list, the first answer stands.
- Each disabled person, including anyone who was turned away, has "Remove for good" in their menu. It asks first, with their name and address, and says that this can't be undone and that any entries stay. The question and the reply are the same whether or not they've entered.
- A removal is refused with "They aren't disabled, so they weren't removed." or "They've already been removed.", or failing those, while a round is open or waiting, with "Nobody can be removed until this round is published or called off." That goes by how things stand when it's confirmed, and not by whether they've entered. Otherwise the organizer is told "Removed." Disabling, and withdrawing an invitation that wasn't accepted, are always free.
- Someone who is removed isn't mailed about it. Mail that's waiting for them is dropped, and any link or code to join that they were sent stops working.
- A removed person's address is free. Joining with it, or being invited, starts a new account that has nothing from the old one.
- Members are mailed when they're let in or enabled again, when a round opens, when it's called off and when its results are published. News of a call-off says that any entries were deleted, and that they must enter afresh if it's run again. News of an opening is dropped if the round ends before it can be sent, even if its year is open again. No mail has a figure in it, or depends on who has entered.
