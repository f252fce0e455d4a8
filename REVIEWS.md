# Reviews

## 2027-01-08, of 0e76d60
A second look at the same code, where the review below didn't look. Two bugs, both in sending a report for "Right now" over a bad connection. I found no leak, and no wrong figure for the reports that were saved.

### What I tried
- In Chromium, on the built server, sending a report over a connection that stalls or drops everything, and from a page that's frozen for three minutes. Also leaving the form or reloading it after a failure.
- Half-typed dates, five-digit years and hours such as "1,5". Making and editing a storm from a report in the hour that came twice.
- The Reports table's search and ticks, printing in dark mode, a phone's width, and six languages and time zones.
- A session that ends under an open letter, Back after signing out, and a reason that's typed before a reload.
- Two admins demoting each other at once, a coordinator changing an admin's invitation, and a disabled person joining again.
- Opening the first release's data with this one, and going back. Nothing was lost. The old release refuses to start once a confirmation is saved.
- 600 residents, each asking for the first screen's chart every 2 seconds, while reports came in. The slowest reply took 37 ms, and the server never logged max_running.

I couldn't try out/backup, since `stet deploy docker` needs a tool that wasn't installed.

### Bugs
1. **A report for "Right now" that's held up on its way is saved for the time that it arrives, and can make a street "definitely".**
   - Input: a storm has 2 minutes as its duration. At 12:56, Bo reports off, and Ann sends "Power off" for "Right now". Her connection stalls, as when the Wi-Fi goes with the power, and delivers the request at 12:59. I used a proxy that holds the bytes of the open connections, and lets no new one through.
   - Right answer: her report is saved for 12:56, or it fails and the form offers 12:56, as it does when the request is lost. She said nothing about 12:59, so the street is "possibly". NOTES.md has "Right now" go by the server's clock, but that shouldn't change which moment is reported.
   - What happened: it was saved as off at 12:59, with no "from memory", and the page said "Thank you. Your report is in." The street became "Definitely", and "Dark for at least 3 min". When Bo also reported on at 12:57, it became "Conflicting", though both had told the truth.
   - Stalls of 2, 3 and 4 minutes did this. One of 5 minutes was handled correctly.
2. **A report that failed to send is forgotten, with its time, if the resident looks at another screen or the page reloads.**
   - Input: Ann is offline, and sends "Power off" for "Right now" at 9:00. It fails, and the form offers 9:00. Once she's online again, she opens Storms and comes back, by "My street" or Back. Or she reloads the page, as a phone may do to a tab during a long cut.
   - Right answer: the form still offers 9:00. NOTES.md says that it does "until it's sent or the power is changed".
   - What happened: the form is blank and on "Right now", and nothing says that a report is unsent. If she had typed a note, a notice quotes that, but not the time or the power.

### For the owner to decide
1. **A storm with no end joins cuts that are weeks apart.** It starts on February 1, and nobody gives it an end. Ann reports off on the 1st at 14:00, doesn't report the power coming back, and reports off in another cut on the 26th at 20:00. The letter says "Dark for at least 606 h", with her as its witness, and nothing points that out.
2. **A search in the Reports table drops the ticks.** A coordinator searches for a storm's first report and ticks it, and then does the same for the last. "Group under a new storm" offers a storm that starts at the last report and has no end. Ticks are kept from page to page.
3. **"How we know" says that nobody reported what was set aside.** With off at 15:00 and 22:00, and on at 18:00 set aside by a coordinator, it says "nobody reported power in between". Other streets can't see that report, so they can't tell that the figures rest on a coordinator's decision.
4. **A disabled admin's invitations still work.** An admin invites a second address of theirs as an admin, and is then disabled. The link still makes that address an admin. People lists the invitation, but not who sent it.

## 2027-01-08, of 4fb3105
One small bug, in the letter. I found no wrong length, verdict or witness, no leak and no lost data.

### What I tried
- On the built server, about 2,000 random reports, confirmations, set-asides and moves, with many ties and times at the edges of the storm and of its 24 hours. After each, the verdict and the witnesses that a coordinator and a resident were sent matched a model written from the rules. A kill and a restart changed nothing.
- Visitors and other streets, eight callers sending one report or overlapping storms at once, a repeated call, and joining or inviting with an address that's taken or invited.
- Names with line breaks, accents, other scripts and invisible marks, and storms from the year 0 to 9999.
- On the page, sending offline and again hours later, the nights that the clocks change, and a letter that's open while the reports change.
- In Chromium, 10,200 reports and 120 storms. The slowest screen was a street with 3,000 reports, at 3 seconds.

"26 13:00" below is 13:00 on February 26. The storm is from 26 12:00 to 27 18:00, and 12 hours are worth complaining about.

### Bugs
1. **One resident's name can turn the other witnesses' names backward.**
   - Input: on Elm, Cy reports off at 26 14:00 and 27 03:00, and Ann and Bo report off at 26 20:00. Cy changes their name to "Cy" followed by U+202E, the invisible right-to-left override. A coordinator drafts the complaint.
   - Right answer: the line reads "Witnesses: Cy, Ann and Bo." NOTES.md has each witness appear under their present name, and nobody should be able to change how a neighbor's reads.
   - What happened: Chromium draws it as "Witnesses: Cy.oB dna nnA ,". The mark is in the letter's text, which the coordinator can't edit in the app.

### For the owner to decide
Each follows today's rules, but could hurt someone.
1. **A resident can undo a coordinator's confirmation, and the letter then overstates.** Ann reports on at 26 13:00 and 27 05:00, and off at 26 14:00, 26 15:00, 27 03:00 and 27 04:00. Bo reports on at 26 15:30, and a coordinator confirms it. With a duration of 13 h 45 min, Elm is "definitely not". Bo sets his own report aside, with no reason, and the letter says that Elm was dark for at least 14 h, across the time that was confirmed. Should a confirmed report take a coordinator to set aside?
2. **People are named for reports that they sent under the old promise.** The form used to say only "Only your street and the coordinators see your name and note." The letter names the authors of those reports too, to the power company. Their only way out is to set the reports aside or change their name.
3. **Whatever someone calls themselves goes in the letter.** The name "Ann. - Oak: Dark for at least 40 h. Witnesses: Di, Ed" is printed in full. An email address, or just an invisible mark (U+200E), is taken as a name too. A coordinator can't rename a member, and disabling them leaves the name in.
4. **A resident's letter can understate the witnesses without saying so.** It names nobody for other streets, and only the drafter for a street that they've left, as "Witness: Bo." where three saw the cut. The dialog warns of that, and the copied letter doesn't. This is the open question in NOTES.md.
5. **A storm that's entered as starting too late hides a long cut.** Take on at 26 09:00, off at 26 10:00, 26 13:00 and 27 00:00, and on at 27 02:00. The street was seen dark over 14 hours, but it's "possibly", with 11. The power at 09:00 counts and the darkness at 10:00 doesn't, and nothing points that out.
6. **"Definitely not" by all cuts together still assumes one cut where none was seen.** Power at 26 12:00, 26 22:00, 27 08:00 and 27 18:00 gets that verdict, though two unseen cuts could add up to 20 hours.
7. **A letter's figures seem not to add up when the clocks go back.** In New York it says "Dark for at least 10 h 30 min. Seen off from Sat, Oct 31, 4:00 PM to Sun, Nov 1, 1:30 AM." That's right, for the second 1:30, but a reader would count 9 h 30 min.
8. **An open letter can lose all of its streets.** If a conflict arrives for the only one, the dialog stays, with a letter that asks for compensation and lists nothing.
