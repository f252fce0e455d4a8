# Notes

## Rules that always hold
Who may see and do what:

| | Sees | Does |
|-|-|-|
| A visitor | Nothing | Joins, or signs in |
| A resident | Every storm's chart and verdicts, and which times are confirmed. Who reported what, their notes, and who confirmed it and why, for their own street and their own reports | Chooses their street once, reports for it, and sets aside or restores their own reports |
| A coordinator | All that, every report, and everyone's email address | Also keeps the streets and storms, moves people, sets aside anyone's report, confirms that the power came back, withdraws anyone's confirmation, and invites or disables residents |
| An admin | The same | Also gives out roles |

Reports:

1. I can only report for the street that I live on, and only in my own name.
2. Once I've chosen my street, only a coordinator can change it. My reports stay with the old one.
3. Nobody can report a time that hasn't come yet.
4. Nobody can reword or delete a report. It can only be set aside, and it then counts for nothing, and says who did that.
5. Only a coordinator can set aside someone else's report. That takes a reason, which the street can read.
6. If I set my own report aside, only I can restore it. If a coordinator set it aside, only a coordinator can.
7. People on other streets can't see who made a report, its note, or who set it aside or confirmed it and why, unless they made it or are coordinators.
8. "Right now" is the server's minute when the button is pressed, however late the report arrives. It's never saved for a time over a minute from the press, unless the resident sends that time from the form. So if the server doesn't give its time within a minute, the report fails.

Storms and streets:

9. Only a coordinator can add, change or remove a storm or a street.
10. No report is under two storms.
11. A street can't be removed while it has residents or reports.

Verdicts, assuming that the reports and confirmations are true, and that a street had just the cuts that are shown, or at most one if none was seen. A cut may reach outside the storm's hours:

12. A street's real figure, by the storm's measure, is no less than the shortest that's shown, and no more than the longest.
13. A street is "definitely" past the duration only if it's past it with any cuts that fit its reports, and "definitely not" only if it never is. It's "possibly" only if either could be true, as when it reported nothing. A figure of exactly the duration isn't past it.
14. A report of power strictly between two reports of one cut's darkness makes the whole street conflicting, and it gets no verdict and no lengths. Nothing else is a conflict, or is pointed out as one.
15. Verdicts follow the reports and the storm at once, but more reports never overturn a definite one, though a conflict withholds it. There are two exceptions. A report may add a cut, because of an earlier confirmation. And "definitely not" may become "possibly" if the street's only darkness is then reported for the storm's first or last minute, and that minute has power too.

Cuts:

16. Only a coordinator confirms a report, or withdraws a confirmation.
17. A confirmed report that counts, and is strictly between two of a storm's reports of darkness, divides them into an earlier and a later cut. Any other confirmation is kept, but does nothing. Nothing else divides cuts, and each has darkness that someone saw.
18. A street with no confirmation has at most one cut, and the same lengths and verdict by either measure.
19. No cut's certain darkness runs across a report of power that counts, and no time is counted in two of a street's cuts in one storm.

Complaints:

20. A cut's witnesses are the people whose reports of darkness count toward it, even if they've been moved or disabled, and nobody else is named as one. A coordinator's complaint names them all. A resident's names their own street's, only themselves on a street that they've left, and nobody for other streets.

Accounts:

21. A resident is never sent anyone else's email address.
22. Nobody gets a role by an invitation that its sender could no longer send. Its sender is whoever last sent it or set its role. If they're disabled or demoted too far before it's accepted, it's withdrawn at once and leaves People. It stays withdrawn if they're reinstated, though that person can be invited afresh. README.md has the one exception, which is invitations from before senders were saved.

## Other rules
People and streets:
- People's names may repeat, and a new name shows on old reports too. Coordinators see the author's email address beside the name, in the Reports table, whose search finds it, and on a street's screen.
- A coordinator may move themselves, and no record of a move is kept.
- Two streets can't have the same name, whatever its capitals, extra spaces or invisible marks.
- A street's or a storm's name has up to 60 characters, and a note or a reason up to 300.

Sending a report:
- Times are to the minute, and are typed and shown in the device's time zone. If the clocks showed a report's time twice, the form asks which is meant, though lists then show both alike. A storm's time is taken as the first.
- A report's time can be at most 300 days ago, which catches a wrong year. One that's sent over an hour after its time is marked "from memory", and counts the same.
- One account can send 300 reports in a day, from midnight UTC, including any that are then set aside.
- Nobody can make the same report twice for the same minute, unless they set the first one aside themselves. To restore that one, they then have to set the second aside themselves.
- A report that fails, or whose answer hadn't come when the screen was left, stays in that tab's form through other screens and reloads, with any edits to its time or note. If it was for "Right now", it has the time of that try, by the device's clock unless the server had given its time. It's never sent by itself, and never offered to another account or for another street.
- That report is forgotten when it's saved or found to be saved already, when the power is changed or "Right now" is chosen, and when the tab is closed or its account signs out.

Setting aside and confirming:
- A report is confirmed on its street's screen, with a reason, and only if it's pointed out as a conflict when the server gets the request.
- Every list marks a confirmed report, and lets a coordinator withdraw the confirmation, even while it does nothing. An old screen can't withdraw a newer one.
- Other streets don't see a report that's set aside, confirmed or not. So "How we know" speaks of the reports that count, in the same words whether or not any was set aside.
- The dialogs for setting aside and confirming stay open, with their text and for the report that was chosen, even if that report leaves the list behind them.

Storms:
- A storm ends after it starts, and its duration is from a minute to 999 hours and 59 minutes.
- It takes every report from its start to its end, both included, even one that's sent in later. Removing it keeps its reports.
- Its measure is "The longest cut" by default. A street's shortest and longest are then the greatest of its cuts' figures, and for "All cuts together" they're the sums. It has no longest if any cut has none.
- The first screen shows the latest storm that has started when it's opened, by the server's clock. If none has, it shows the one that starts soonest, and calls it "Next storm".
- A chart lists the definite streets first, then the conflicting, the possible and the rest, each by its shortest length, greatest first. A conflicting street's bar only covers the darkness that has a conflict, and its row gives no number of cuts.

Lengths:
- Power in a cut's first dark minute means that it began then, and in the last that it ended then.
- Darkness in the very minute of a confirmation that divides two cuts goes with the earlier one, which ended then, even if that's its only dark minute.
- If any other cut has only one dark minute, and that has power too, the cut either began or ended then. The shortest is zero, and the longest is the greater of the two readings, with no limit if either has none.
- A report of power up to and including 24 hours before a storm's start, or after its end, limits the cut as one inside does. It's only listed and counted under its own storm, if it has one. But "How we know" gives its time wherever a length rests on it, and the bar runs to it, or to the chart's edge, without fading. Darkness outside the storm counts for nothing.
- If nobody saw power before the darkness, or after it, that end stays open, so the cut has no longest length and is never "definitely not". The storm's own start and end don't close it, since they aren't something that anyone saw.
- If a street has no darkness in the storm, its longest is the widest stretch from one report of power to the next that takes some of the storm's time. One that only touches the storm's start or end takes none. There's no limit unless power was reported both at or before the start, and at or after the end.
- If the shortest is zero and there's a longest, a sentence gives only the longest, as in "Dark for at most 4 h".

The complaint:
- Anyone can draft one once a street is definitely past the duration. It names those streets, and then the possible ones where darkness was seen. It names the measure, lists each cut of a street that had several, and gives no notes or email addresses.
- A cut's witnesses are on its line, once each and under their present names, even if two have the same name. They're in order of the earliest time that each saw it, and ties go alphabetically, whatever the capitals or accents. The report form says that a complaint may name you, and a resident's draft says that it may leave some witnesses out.
- In the letter, every name of a person, a street or the storm is on one line, with a space for a line break or a tab, and without the invisible marks that set the direction of text. A witness's also loses its extra spaces, and is "a resident" if nothing is left, which is then what it's sorted by.
