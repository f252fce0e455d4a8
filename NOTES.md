# Notes

## Open questions
There are none.

## Rules that always hold
Who may see and do what:

| | Sees | Does |
|-|-|-|
| A visitor | Nothing | Joins, or signs in |
| A resident | Every storm's chart and verdicts, and which times are confirmed. Who reported what, their notes, and who confirmed it and why, for their own street and their own reports | Chooses their street once, reports for it, and sets aside or restores their own reports |
| A coordinator | All that, every report, and everyone's email address | Also keeps the streets and storms, moves residents, sets aside anyone's report, confirms that the power came back, withdraws anyone's confirmation, and invites or disables residents |
| An admin | The same | Also gives out roles |

Reports:
1. I can only report for the street that I live on, and only in my own name.
2. Once I've chosen my street, only a coordinator can change it.
3. Nobody can report a time that hasn't come yet.
4. Nobody can reword or delete a report. It can only be set aside, and it then says who did that.
5. Only a coordinator can set aside someone else's report.
6. If I set my own report aside, only I can restore it. If a coordinator set it aside, only a coordinator can.
7. People on other streets can't see who made a report, its note, or who set it aside or confirmed it and why, unless they made it or are coordinators.

Storms and streets:

8. Only a coordinator can add, change or remove a storm or a street.
9. No report is under two storms.
10. A street can't be removed while it has residents or reports.

Verdicts, assuming that the reports and confirmations are true, and that a street had just the cuts that are shown, or at most one if none was seen. A cut may reach outside the storm's hours:

11. A street's real figure, by the storm's measure, is no less than the shortest that's shown, and no more than the longest.
12. A street is "definitely" past the duration only if it's past it with any cuts that fit its reports, and "definitely not" only if it never is. It's "possibly" only if either could be true.
13. A report of power strictly between two reports of one cut's darkness makes the whole street conflicting, and it gets no verdict and no lengths. Nothing else is a conflict, or is pointed out as one.
14. A report that's set aside counts for nothing.
15. More reports never overturn a definite verdict, though a conflict withholds it. There are two exceptions. A report may add a cut, because of an earlier confirmation. And "definitely not" may become "possibly" if the street's only darkness is then reported for the storm's first or last minute, and that minute has power too.

Cuts:

16. Only a coordinator confirms a report, or withdraws a confirmation.
17. A confirmed report strictly between two of a storm's reports of darkness divides them into an earlier and a later cut. Nothing else does, and each cut has darkness that someone saw.
18. A street with no confirmation has at most one cut, and the same lengths and verdict by either measure.
19. No cut's certain darkness runs across a report of power that counts, and no time is counted in two of a street's cuts in one storm.

Accounts:

20. A resident is never sent anyone else's email address.

Complaints:

21. Everyone who's named as a cut's witness made a report of darkness that counts toward that cut.
22. A resident's complaint doesn't name other streets' witnesses. It names their own street's, and on a street that they've left, only themselves. A coordinator's names everyone.

Sending a report:

23. A report for "Right now" is never saved for a time over a minute from when its button was pressed, unless the resident sends that time from the form.

Invitations:

24. Nobody gets a role by an invitation that its sender could no longer send. Invitations from before senders were saved are the exception, as README.md says.

## Other rules
- Anyone may join and choose a street, since neighbors need to do that in mid-storm, and nobody checks where they live. If they're moved or disabled, their reports count until each is set aside.
- An invitation's sender is whoever last sent it or set its role. If they're disabled, or demoted to a role that couldn't send it, it's withdrawn at once, and leaves People. It stays withdrawn if they're reinstated, though that person can be invited afresh. Anyone who has accepted keeps their account.
- Names may repeat, and a new name shows on old reports too. Coordinators and admins see the author's email address beside the name, in the Reports table, whose search finds it, and on a street's screen.
- A coordinator may move themselves, and no record of a move is kept.
- Times are to the minute, and are typed and shown in the device's time zone.
- "Right now" goes by the server's clock, which the page asks for when the button is pressed. The report then keeps that time, however late it arrives. If there's no answer within a minute, it isn't sent.
- If such a report fails, the form offers the time of that try. That's by the device's clock, unless the server had given its time.
- A report that fails, whether for right now or for a typed time, stays in that tab's form through other screens and reloads, with any edits to its time or note. So does one whose answer hadn't come when the screen was left. It's never sent by itself, and never offered to another account or for another street.
- It's forgotten when it's saved or found to be saved already, when the power is changed or "Right now" is chosen, and when the tab is closed or its account signs out.
- If the clocks showed a report's time twice, the form asks which is meant, though lists then show both alike. A time that's typed for a storm is taken as the first.
- A report's time can be at most 300 days ago, which catches a wrong year.
- One account can send 300 reports in a day, from midnight UTC, including any that are then set aside.
- Nobody can make the same report twice for the same minute, unless they set the first one aside themselves. To restore that one, they then have to set the second aside themselves.
- A coordinator has to give a reason to set aside someone else's report, and the street can read it.
- A report is confirmed on its street's screen, and only if it's pointed out as a conflict when the server gets the request. That takes a reason, of up to 300 characters.
- Every list marks a confirmed report, and lets a coordinator withdraw the confirmation, even while it does nothing. An old screen can't withdraw a newer one. Other streets don't see a report that's set aside, confirmed or not.
- A confirmation is kept, but does nothing, while its report is set aside, or has no darkness that counts strictly before it or strictly after it.
- The dialogs for setting aside and confirming stay open, with their text and for the report that was chosen, even if that report leaves the list behind them.
- A report that's sent over an hour after its time is marked "from memory", and counts the same.
- When someone is moved, their reports stay with the old street.
- Two streets can't have the same name, whatever its capitals, extra spaces or invisible marks. A name has up to 60 characters, and a note up to 300.
- A storm ends after it starts, and its duration is from a minute to 999 hours and 59 minutes. Removing a storm keeps its reports.
- A storm takes every report from its start to its end, both included, even one that's sent in later.
- A storm's duration applies to "The longest cut" or to "All cuts together". The first is the default, also for storms that were saved before there was a choice. A street's shortest and longest are the greatest of its cuts' figures, or their sums, and it has no longest if any cut has none.
- A figure of exactly the duration isn't past it.
- If the shortest is zero and there's a longest, a sentence gives only the longest, as in "Dark for at most 4 h".
- Power in a cut's first dark minute means that it began then, and in the last that it ended then.
- Power in a later cut's first dark minute isn't a conflict, so it can't be confirmed, and the order of two confirmations can matter there.
- Darkness in the very minute of a confirmation that divides two cuts goes with the earlier one, which ended then, even if that's its only dark minute.
- If any other cut has only one dark minute, and that has power too, the cut either began or ended then. The shortest is zero, and the longest is the greater of the two readings, with no limit if either has none.
- A report of power up to 24 hours before a storm's start, or after its end, limits the cut as one inside does. Exactly 24 hours counts. Darkness outside the storm counts for nothing.
- Such a report is only listed and counted under its own storm, if it has one. But "How we know" gives its time wherever a length rests on it, and the bar runs to it, or to the chart's edge, without fading.
- If a street has no darkness in the storm, its longest is the widest stretch from one report of power to the next that takes some of the storm's time. One that only touches the storm's start or end takes none. There's no limit unless power was reported both at or before the start, and at or after the end.
- If nobody saw power before the darkness, or after it, that end stays open, so the cut has no longest length and is never "definitely not". The storm's own start and end don't close it, since they aren't something that anyone saw.
- A street that reported nothing is "possibly".
- "How we know" speaks of the reports that count, in the same words whether or not any was set aside.
- A conflicting street's bar only covers the darkness that has a conflict, and its row gives no number of cuts.
- Verdicts are never frozen. A late report, or a change to the storm, changes them at once.
- The first screen shows the latest storm that has started when it's opened, by the server's clock. If none has, it shows the one that starts soonest, and calls it "Next storm".
- A chart lists the definite streets first, then the conflicting, the possible and the rest, each by its shortest length, greatest first.
- Anyone can draft a complaint once a street is definitely past the duration. It names those streets, and then the possible ones where darkness was seen. It names the measure, and lists each cut of a street that had several. The app doesn't send it.
- After saying when a cut was seen off, the complaint names its witnesses on the same line, for the possible streets too. They're the people whose reports of darkness count toward it. Each appears once for a cut, under their present name, even if they've been moved or disabled, and two people with one name both appear. The letter gives no notes or email addresses.
- Witnesses are in order of the earliest time that each saw that cut. Ties go alphabetically, whatever the capitals or accents.
- In the letter, every name of a person, a street or the storm is on one line, with a space for a line break or a tab, and without the invisible marks that set the direction of text. A witness's also loses its extra spaces, and is "a resident" if nothing is left, which is then what it's sorted by. Names are saved, and shown elsewhere, as they were written.
- The report form says that a complaint may name you as a witness, and a resident's draft says that it may leave some witnesses out.
