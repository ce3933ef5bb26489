# Notes

## Open questions
None.

## Rules that always hold
"During a round" means from its opening until it's published or called off.

1. **Roles.** Nobody sees a job type, a round or a result until they've been let in. Only an organizer lets people in, disables or removes them, lists job types, opens a round, moves its deadline, closes it early or calls it off.
2. **Secrecy.** No screen or reply shows anyone else's entry, not even to an organizer. Before the close, nothing depends on what anyone else entered, and only the turnout on whether they did. That's the total of entries, rounded down to a multiple of five.
3. **Entries.** A member has at most one entry in a round, and only they can make, change or withdraw it. Short of a call-off, it stays and counts, even if they're disabled or removed.
4. **Rounds.** There's at most one round for a year, and at most one is unpublished at a time.
5. **Freezing.** Once a round has closed, or its deadline has passed, its entries are frozen, and it never reopens. There are no results until then, and results never change.
6. **Waiting.** A round that's unpublished and past its deadline when the server starts waits, frozen, until an organizer publishes it or calls it off. Nothing else publishes it.
7. **Call-offs.** Only an open or waiting round can be called off, and nothing else deletes a round. A call-off deletes all of its entries, publishes nothing, frees its year and touches no other round. Nothing that was meant for it acts on a later round.
8. **Results.** A round's results come from all of its entries, and from no others. A job type is published just if it has at least five. The only pay that's published is each band's rounded median and its usual range. The percentages behind a range are never shown or sent.
9. **Bands.** Every band holds at least five people. Bands are built from the least experience upward. Each ends at the first year that brings it to five, and a short final band joins the one before it.
10. **Ranges.** Every band of a job type with at least 20 entries has a range, and no other does. Fewer than a quarter of the job type's entries are below their band's range, fewer than a quarter are above, and each range includes its median.
11. **Medians only.** A round that was opened before there were ranges promised medians only, and never gets ranges, even if its deadline is moved. If it's called off and its year is opened again, that's a new round, which gets them.
12. **Job types.** Every entry names a job type that exists, and none is ever deleted. During a round no title changes, even in its case or spacing, so pay is published under the title that was chosen.
13. **Removal.** Someone can be removed for good only if they're disabled at that moment, and never during a round. Withdrawing an invitation that was never accepted needs neither. A removed account never signs in again, and no screen or reply gives its name or address. A removal touches no other account, not even a later one at the same address.
14. **Hidden pay.** While a member's pay is hidden, only the entry form shows it, saved or not.

## Other rules that a user would notice
### Entries and job types
- Experience is in whole years from 0 to 60. Pay is a whole amount from 1,000 to 10,000,000. If it's typed with a currency's sign or code, the form refuses it and says to leave that out.
- The welcome page and the form that adds an entry warn that people who agree on what to enter "could work out your pay and your years of experience from the results".
- The words beside the entry form say what that round will publish. Between rounds, they say what the next one will. A tab that was loaded before there were ranges is asked to reload before it can show a new round.
- A title has up to 60 characters, a job type's note up to 200, and a person's name up to 100.
- No two job types share a title, whatever its case, its extra spaces or the characters that Unicode calls invisible.
- A retired job type takes no new entries. Those that it already has in the open round still count, and can be changed.

### Rounds
- A round can be for any year from 2000 to next year, in any order, so last year's pay can be collected in January.
- The first round sets the currency, and every later one uses it too. If it's called off, it can be opened in another.
- While a round waits, members read "The 2027 round has closed, and is waiting for an organizer." on "This round", and on Results if that has no round to show. Opening a round is refused with the same words. Organizers also read "If the server was restored from a backup, call this round off." A close or a call-off that was sent while it was still open is refused. If it's published, its results give its deadline as the time that it froze.
- Closing, publishing or calling off a round asks first, and the first organizer to confirm decides.
- A year that's opened again starts empty, and so does its form. A late withdrawal or move of the deadline that was meant for the earlier round is refused with "That round was called off."

### Results
- The median of an even number of people is halfway between the middle two. It's rounded once, to the nearest 1,000, and a tie goes up.
- The first band starts at 0 years and the last has no upper end, so neither shows the least or the most experience that anyone entered. People with the same years are always in the same band, and years that nobody entered belong to the next band up.
- For ranges, each entry's pay is taken as an exact percentage of its own band's rounded median, and k is a quarter of the job type's entries, rounded up. The low percentage is the kth lowest, rounded down to a whole percent, and at most 100. The high one is the kth highest, rounded up, and at least 100.
- A band's range runs from its median times the low percentage, rounded down to a multiple of 1,000, to its median times the high one, rounded up to a multiple of 1,000. It never goes under 1,000 or over 10,000,000.
- Results keep each job type's title as it was when the round closed. An unpublished job type doesn't show how many entries it had, and isn't listed if it was retired. "My pay" then shows an entry in it under its present title.

### Charts
- The overview gives a job type's lowest and highest median as "Medians from $40,000 to $80,000", or as "Median $46,000" if they're the same.
- Only a job type's own chart draws ranges. Its tooltips and its table give them too, and the words under it say what they are, or why there are none.
- In a comparison, each table has its own round's ranges, and the chart draws only the shown round's. The other round's title is given beside its year, in the legend and above its table, unless the two differ only in case, extra spaces or invisible characters.
- If their band has a range, a contributor is told that they're within it, which includes both ends, or how far outside it they are. That's on their job type's screen, on "Where you stood" and in "My pay", whose table also gives the range.
- A member's own band always has its median and years on a job type's chart, above its bar. Another band that's too narrow leaves those to its tooltip and the table.
- A chart shortens an amount, as in $68K, only where that doesn't round it.
- With "Hide my pay" on, a member gets the charts of someone who didn't enter, and isn't told how they stand. No notice quotes lost typing, from any form, and it says "What you had typed may not have been saved." instead. That lasts on that device until they undo it, even if they sign out.

### People and mail
- If two organizers answer the same newcomer, the first answer stands.
- Each disabled person, including anyone who was turned away, has "Remove for good" in their menu. It asks first, with their name and address, and says that this can't be undone and that any entries stay. Neither that nor the reply depends on whether they've entered. By how things stand when it's confirmed, the organizer is told the first of these that applies: "They've already been removed.", "They aren't disabled, so they weren't removed.", "Nobody can be removed until this round is published or called off." and "Removed."
- Members are mailed when they're let in or enabled again, when a round opens, when it's called off and when its results are published. News of a call-off says that any entries were deleted, and that they must enter afresh if it's run again. News of an opening is dropped if the round ends before it can be sent, even if its year is open again. No mail has a figure in it, or depends on who has entered.
