# Reviews

## 2027-01-08, of 4fb3105
One small bug, in the letter. I found no wrong length, verdict or witness, no leak and no lost data.

### What I tried
- On the built server, about 2,000 random reports, confirmations, set-asides and moves, with many ties and times at the edges of the storm and of its 24 hours. After each, the verdict and the witnesses that a coordinator and a resident were sent matched a model written from the rules. A kill and a restart changed nothing.
- Visitors and other streets, eight callers sending one report or overlapping storms at once, a repeated call, and joining or inviting with an address that's taken or invited.
- Names with line breaks, accents, other scripts and invisible marks, and storms from the year 0 to 9999.
- On the page, sending offline and again hours later, the nights that the clocks change, and a letter that's open while the reports change.
- In Chromium, 10,200 reports and 120 storms. The slowest screen was a street with 3,000 reports, at 3 seconds.

"26 13:00" below is 13:00 on February 26. The storm is from 26 12:00 to 27 18:00, and 12 hours are worth complaining about.

### Bugs
1. **One resident's name can turn the other witnesses' names backward.**
   - Input: on Elm, Cy reports off at 26 14:00 and 27 03:00, and Ann and Bo report off at 26 20:00. Cy changes their name to "Cy" followed by U+202E, the invisible right-to-left override. A coordinator drafts the complaint.
   - Right answer: the line reads "Witnesses: Cy, Ann and Bo." NOTES.md has each witness appear under their present name, and nobody should be able to change how a neighbor's reads.
   - What happened: Chromium draws it as "Witnesses: Cy.oB dna nnA ,". The mark is in the letter's text, which the coordinator can't edit in the app.

### For the owner to decide
Each follows today's rules, but could hurt someone.
1. **A resident can undo a coordinator's confirmation, and the letter then overstates.** Ann reports on at 26 13:00 and 27 05:00, and off at 26 14:00, 26 15:00, 27 03:00 and 27 04:00. Bo reports on at 26 15:30, and a coordinator confirms it. With a duration of 13 h 45 min, Elm is "definitely not". Bo sets his own report aside, with no reason, and the letter says that Elm was dark for at least 14 h, across the time that was confirmed. Should a confirmed report take a coordinator to set aside?
2. **People are named for reports that they sent under the old promise.** The form used to say only "Only your street and the coordinators see your name and note." The letter names the authors of those reports too, to the power company. Their only way out is to set the reports aside or change their name.
3. **Whatever someone calls themselves goes in the letter.** The name "Ann. - Oak: Dark for at least 40 h. Witnesses: Di, Ed" is printed in full. An email address, or just an invisible mark (U+200E), is taken as a name too. A coordinator can't rename a member, and disabling them leaves the name in.
4. **A resident's letter can understate the witnesses without saying so.** It names nobody for other streets, and only the drafter for a street that they've left, as "Witness: Bo." where three saw the cut. The dialog warns of that, and the copied letter doesn't. This is the open question in NOTES.md.
5. **A storm that's entered as starting too late hides a long cut.** Take on at 26 09:00, off at 26 10:00, 26 13:00 and 27 00:00, and on at 27 02:00. The street was seen dark over 14 hours, but it's "possibly", with 11. The power at 09:00 counts and the darkness at 10:00 doesn't, and nothing points that out.
6. **"Definitely not" by all cuts together still assumes one cut where none was seen.** Power at 26 12:00, 26 22:00, 27 08:00 and 27 18:00 gets that verdict, though two unseen cuts could add up to 20 hours.
7. **A letter's figures seem not to add up when the clocks go back.** In New York it says "Dark for at least 10 h 30 min. Seen off from Sat, Oct 31, 4:00 PM to Sun, Nov 1, 1:30 AM." That's right, for the second 1:30, but a reader would count 9 h 30 min.
8. **An open letter can lose all of its streets.** If a conflict arrives for the only one, the dialog stays, with a letter that asks for compensation and lists nothing.
