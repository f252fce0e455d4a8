# Notes

## Open questions
Each has the answer that the app gives today.

- **Should off and on in a storm's first or last minute take back a "definitely not"?** It can today. A street that only reported power, from exactly the storm's start, may be "definitely not". If someone then reports darkness for that first minute, the cut may have ended then, after any length of time, so the street becomes "possibly". The same goes for the last minute. Apart from a conflict, this is the only way that another report takes back a definite verdict. The alternative is to ignore the reading that lies outside the storm, but the longest length could then be less than the real cut's.

## Rules that always hold
Who may see and do what:

| | Sees | Does |
|-|-|-|
| A visitor | Nothing | Joins, or signs in |
| A resident | Every storm's chart and verdicts. Who reported what, and their notes, for their own street and their own reports | Chooses their street once, reports for it, and sets aside or restores their own reports |
| A coordinator | All that, every report, and everyone's email address | Also keeps the streets and storms, moves residents, sets aside anyone's report, and invites or disables residents |
| An admin | The same | Also gives out roles |

Reports:
1. I can only report for the street that I live on, and only in my own name.
2. Once I've chosen my street, only a coordinator can change it.
3. Nobody can report a time that hasn't come yet.
4. Nobody can reword or delete a report. It can only be set aside, and it then says who did that.
5. Only a coordinator can set aside someone else's report.
6. If I set my own report aside, only I can restore it. If a coordinator set it aside, only a coordinator can.
7. People on other streets can't see who made a report, its note, or who set it aside and why, unless they made it or are coordinators.

Storms and streets:

8. Only a coordinator can add, change or remove a storm or a street.
9. No report is under two storms.
10. A street can't be removed while it has residents or reports.

Verdicts, assuming one cut for each street in each storm, which may reach outside the storm's hours:

11. The real cut was no shorter than the shortest that's shown, and no longer than the longest.
12. A street is "definitely" past the duration only if every cut that fits its reports is, and "definitely not" only if none is. Otherwise it's "possibly".
13. A report of power strictly between two of a storm's reports of darkness makes the street conflicting, and it gets no verdict and no lengths. Nothing else is a conflict.
14. A report that's set aside counts for nothing.

Accounts:

15. A resident is never sent anyone else's email address.

## Other rules
- Anyone may join and choose a street, since neighbors need to do that in mid-storm, and nobody checks where they live. If they're moved or disabled, their reports count until each is set aside.
- Names may repeat, and a new name shows on old reports too. Coordinators and admins see the author's email address beside the name, in the Reports table, whose search finds it, and on a street's screen.
- A coordinator may move themselves, and no record of a move is kept.
- Times are to the minute, and are typed and shown in the device's time zone. "Right now" goes by the server's clock. If such a report fails, the form offers the time of that try, by the device's clock, until it's sent or the power is changed.
- If the clocks showed a report's time twice, the form asks which is meant, though lists then show both alike. A time that's typed for a storm is taken as the first.
- A report's time can be at most 300 days ago, which catches a wrong year.
- One account can send 300 reports in a day, from midnight UTC, including any that are then set aside.
- Nobody can make the same report twice for the same minute, unless they set the first one aside themselves. To restore that one, they then have to set the second aside themselves.
- A coordinator has to give a reason to set aside someone else's report, and the street can read it.
- The set-aside dialog stays open, with its text and for the report that was chosen, even if that report leaves the list behind it.
- A report that's sent over an hour after its time is marked "from memory", and counts the same.
- When someone is moved, their reports stay with the old street.
- Two streets can't have the same name, whatever its capitals, extra spaces or invisible marks. A name has up to 60 characters, and a note up to 300.
- A storm ends after it starts, and its duration is from a minute to 999 hours and 59 minutes. Removing a storm keeps its reports.
- A storm takes every report from its start to its end, both included, even one that's sent in later.
- A cut of exactly the duration isn't past it.
- Power in the first dark minute means that the cut began then, and in the last that it ended then.
- If there's only one dark minute, and it has power too, the cut either began or ended then. The shortest is zero, and the longest is the greater of the two readings, with no limit if either has none.
- A report of power up to 24 hours before a storm's start, or after its end, limits the cut as one inside does. Exactly 24 hours counts. Darkness outside the storm counts for nothing.
- Such a report is only listed and counted under its own storm, if it has one. But "How we know" gives its time wherever a length rests on it, and the bar runs to it, or to the chart's edge, without fading.
- If a street has no darkness in the storm, its longest is the widest stretch from one report of power to the next that takes some of the storm's time. One that only touches the storm's start or end takes none. There's no limit unless power was reported both at or before the start, and at or after the end.
- If nobody saw power before the darkness, or after it, that end stays open, so the cut has no longest length and is never "definitely not". The storm's own start and end don't close it, since they aren't something that anyone saw.
- A street that reported nothing is "possibly".
- Verdicts are never frozen. A late report, or a change to the storm, changes them at once.
- The first screen shows the latest storm that has started when it's opened, by the server's clock. If none has, it shows the one that starts soonest.
- A chart lists the definite streets first, then the conflicting, the possible and the rest, each by its shortest length, greatest first.
- Anyone can draft a complaint once a street is definitely past the duration. It names those streets, and then the possible ones where darkness was seen. The app doesn't send it.
