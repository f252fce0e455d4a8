# How Long We Were Dark

Neighbors report when they noticed the power on or off. A coordinator groups the reports under a storm, and says what duration is worth complaining about. The app draws each street's outage as a solid bar with pale ends, marks it as definitely, possibly or definitely not past that duration, and drafts the complaint. It's a web page and its server, written in Stet.

A street is taken to have had one cut, so a report of power between two of darkness is a conflict. If the power really came back, a coordinator confirms that report on the street's screen, which divides the darkness into an earlier and a later cut. Darkness in that very minute goes with the earlier cut, which ended then. Each storm has a measure, which says whether its duration applies to the longest cut, or to all cuts together.

Power in a later cut's first dark minute isn't a conflict, so it can't be confirmed, and the order of two confirmations can matter there. Take off at 1:00, on at 2:00, both off and on at 3:00, and off at 4:00. Confirming 2:00 gives two cuts, and 3:00 is then refused. Confirming 3:00 and then 2:00 gives three. Withdrawing a confirmation lets a coordinator start again.

The complaint names each cut's witnesses, who are the people whose reports of darkness count toward it. A coordinator's draft names them all. A resident can't see who reported for other streets, so theirs names only their own street's witnesses, and themselves on a street that they've left.

**Take care over a storm's hours,** since the app doesn't point out either of these:
- A storm with no end joins cuts that are weeks apart. If nobody reported power between them, the letter says that the street was dark all that time. So give a storm its end once it's over.
- A storm that starts too late hides darkness, since darkness before its start counts for nothing. A street that was past the duration may then only be "possibly". So start it no later than the first report of darkness.

## Starting it
This needs Node 22.15 or later, and the tests of the chart need Chromium.

    ADMIN_EMAIL=you@example.com ADMIN_PASSWORD=a-long-password stet run --watch

Sign in at http://127.0.0.1:8081, and add your streets. Neighbors then join with a mailed code, which `stet run` prints. An admin can do all that a coordinator can, and appoints coordinators under People. Admins can demote or disable each other. That withdraws any unaccepted invitations that the person could no longer send.

    stet prove --thorough             # proves the claims
    stet test --thorough --scripts    # runs the tests
    stet accept                       # records the saved types, after they change

NOTES.md has the rules. In the code, start at share/outage.stet, which works out the cuts, lengths and verdicts, src/rules.stet, which every change has to pass, and src/access.stet, which says who may see what. The screens are in site/src/.

## What's proved
A report *counts* toward a storm if it's in the storm's hours, or is of power in the 24 hours on either side, and isn't set aside. The rules about cuts only look at those. So darkness that was reported just outside a storm's hours can't make a street "definitely".

For one street in one storm, whatever its reports and confirmations (share/outage.stet, share/outage_proofs.stet and share/cut_proofs.stet, whose words are defined in share/cut_rules.stet):
- Unless there's a conflict, all the darkness that was seen is in a cut. Each cut has some, and two reports of it are in different cuts exactly when a confirmation divides them.
- A report of power is a conflict exactly when it's strictly between two reports of one cut's darkness. The lengths and the verdict are withheld exactly when there's such a report.
- No cut's certain darkness runs across a report of power, and no two cuts overlap, even in their doubtful hours.
- A street with no confirmation has one cut at most, and the same lengths and verdict by either measure.
- More reports never overturn a definite verdict, though a conflict withholds it. There are two exceptions. A new report may add a cut, because of an earlier confirmation. And "definitely not" can become "possibly" if the street's only darkness is then reported for the storm's first or last minute, and that minute has power too.

If the reports and confirmations are true, and the street had just the cuts that are shown, or at most one if none was seen:
- Each cut really lasted between its shortest and its longest length. The same goes for the street's longest cut, and for all of its cuts together. So "definitely" and "definitely not" are never wrong. That includes a cut that began before the storm, or outlasted it.
- A street is "possibly" only if some cuts that fit its reports are past the duration, and some others aren't.
- The shortest and the longest are as close together as the reports allow, once there's a report. For a street with several cuts, that's only tested.
- Reports that one cut fits are never taken for a conflict.

For any saved data (src/findings.stet):
- A storm's chart is sent every street.
- A street's cuts and verdict come from all of its reports that count, and from no others, with the confirmations, the duration and the measure that are saved. That holds for the charts, a street's own screen and the complaint.
- The first screen is sent the latest storm that has started, or if none has, the one that starts soonest, and is told whether it has started.

For the names that a complaint is sent (src/witnesses.stet):
- Everyone who's named as a cut's witness made a report of darkness that counts toward that cut.
- A coordinator is sent all of those people. A resident is sent all of their own street's, and for any other street, no name but their own.
- Each is named once for a cut, in order of the earliest time that they saw it. The alphabetical order of ties is only tested.
- Each name is the one that's saved now, tidied for the letter. The tidying, which includes "a resident" for an empty name, is only tested. People choose their own names, and nothing checks what a name says.

For every call that changes data (src/rules.stet). These are also checked at run time, on each change:
- A report is saved under the account that sent it, for their own street, and not for the future. It's never reworded or deleted, and no account sends over 300 in a day.
- Only its author or a coordinator sets a report aside. Only the author restores what they set aside, and only a coordinator the rest.
- Only a coordinator confirms or withdraws. A confirmation is made in their own name, and of a report of power that isn't set aside.
- Only a coordinator changes storms, streets, someone else's name, or where someone lives once they've chosen.
- A storm has a duration, ends after it starts, and overlaps no other. A street with residents or reports isn't removed.

For the calls about reports (src/reports.stet, src/set_asides.stet, src/confirmations.stet and src/access.stet):
- A report for your own street in the last 300 days is accepted, unless it's a repeat or you've reached the day's limit, when it's refused. It's saved as you sent it, and no other report is added, set aside or restored with it.
- The time that the page is given for "Right now" is the server's present minute. That the report is then saved within a minute of the press is only tested.
- Someone who may set a report aside can, and so can someone who may restore it, if their screen is up to date. But its author can't restore one that would be a repeat. No other report is set aside or restored with it.
- A report is only confirmed if it's a conflict in the saved data, and isn't confirmed already. That takes a reason, which is saved as it was sent. Any coordinator whose screen is up to date can withdraw that. Neither call changes another confirmation, or what's set aside, and adding, setting aside or restoring a report changes no confirmation.
- The lists on the first screen, on a street's screen and in the Reports table only have your own reports and your street's, unless you're a coordinator. Each report has the street, time, power, author and note that are saved, and who confirmed it and why.
- The Reports table is sent every report that you may read. For the other two lists, which reports they have is only tested.
- All three lists tell coordinators and admins which account made each report, and don't tell a resident. A resident who asks for the accounts' email addresses gets none (src/account.stet).
- If you try to set aside or restore a report that you may not read, the check gives the same refusal as for one that doesn't exist.

A new storm, and the street that someone chooses, are saved as they were sent. Adding or editing a storm changes no other (src/storms.stet and src/homes.stet).

The proofs stop at what a query or a mutation returns, and don't cover a call that panics. They trust Stet's store and its indexes, and its sign-in to say who is calling. Rows that another release saved are only checked at start-up, for overlapping storms and unlisted streets.

Two rules about invitations aren't proved, but are checked on the changes that could break them (src/rules.stet). An invitation's sender is whoever last sent it or set its role, and no invitation that has a sender outlasts their right to send it.

## What's only tested
- That nothing else in any reply tells another street who made a report, its note, who set it aside or confirmed it, or why, or tells a resident an email address (src/access.tests). How long a reply takes isn't tested.
- That a coordinator can confirm every report that's pointed out.
- That working out the cuts and tidying a name always end, without a panic. The proofs assume that.
- That the address beside a name is that account's.
- That visitors and disabled people are refused, and that residents can't use the coordinators' queries.
- The counts and order of reports, which are listed on a street's screen, and which buttons are offered (src/model.tests).
- That the form sends the time and street that were meant, after a failed try, a move or a change of the clocks.
- That a report for "Right now" is saved within a minute of the press or else is offered again, over a bad connection, or from a phone that sleeps or has the wrong time. Also that a report that failed stays in its tab's form, for that account and street alone (src/sending.tests).
- That just the right invitations are withdrawn, and that their links then fail (src/invitations.tests). That an earlier release's invitation keeps working has only been tried by hand.
- That an edit saves what was typed, and that two streets' names differ.
- Which reports count toward the day's limit.
- That the other allowed calls succeed, and that refused ones say why, including with old screens, races, lost replies and restarts. Each race is tried in only 10 to 20 orders.
- That no request gets a 500 (src/routes.tests).
- Accounts, and all that the page shows: the figures, the bars, the sentences, the dialogs and the letter, including that it puts each cut's names on that cut's line, and that no name garbles it.

## Stet's parts
The page uses the starter's look, data_table, dialog, menus, tabs, toasts, tooltips and icons. It leaves these:
- data_table for the chart, whose rows are one drawing on a shared axis, in a fixed order.
- zoomable, which would enlarge the labels along with the bars. A street's own screen has a wider bar and the exact times.
- combobox for choosing a street, since a neighborhood has few, and a phone's own picker does that well.
- drafts.Autosave for a report that failed, which it would keep through a sign-out and list in other tabs, and without the time of the first try. site/src/unsent.stet keeps it in a storage slot.

## Putting it online
Stet's pages are experimental, and `stet doc KNOWN.pages` lists their known bugs.

**Anyone who can reach the app can join and choose any street,** since neighbors need to do that in mid-storm. Nobody checks where they live. So a stranger can read one street's names and notes and change its verdict, and with more email addresses, every street's. A few hundred accounts could overload the Reports table for good. A coordinator can disable them, though their reports count until each is set aside.

To make joining by invitation only, set `anyone_may_join` to `false` in share/joining.stet, and release the app again. Coordinators then invite each neighbor under People. Those who have already joined keep their accounts.

The app is sized for a neighborhood. The Reports table loads every report that its reader may see, which is 3 MB for 10,000 with short notes. It's refused by the time there are 100,000 with the longest notes.

**Invitations from before the app saved their senders keep working,** even if whoever sent one is demoted or disabled. So after upgrading, look under People, and withdraw any that you don't trust. Sending one again, or setting its role, gives it a sender.

An earlier release won't open the data once it has something that the release doesn't know, such as an invitation's sender or a confirmation. So take a backup before you upgrade.

For a hosting service, run `stet release --verify --target x86_64-linux-gnu` and then `stet deploy docker`, which adds a Dockerfile and out/backup. Ship everything in out/, and give it these settings. `stet doc DEPLOY BACKUPS` has the rest.
- HOST=0.0.0.0 serves other machines, and PORT is 8080 by default. HOSTS lists the names that people call it by, separated by commas, such as notes.example.com or a router's nas.lan or nas.fritz.box. The server refuses any other, apart from an address or a local name such as localhost.
- STET_BEHIND_PROXY=https says that a proxy in front of it handles TLS. With no proxy, as on a local network, set it to `none`. Passwords and cookies then travel unencrypted.
- DATA is the folder that it saves in, which has to be on a disk that lasts. After the first start, set DATA_THERE=1, so that it won't start empty if that disk is missing. Back it up with `out/backup --from FOLDER --to NEW_FOLDER`, and never with cp.
- ADMIN_EMAIL and ADMIN_PASSWORD add an admin. Use an address that's yours, since its mail can reset the password. If no admin can sign in, a new address adds another.
- SMTP is the mail relay's HOST:PORT, and SMTP_LOGIN is user:password@HOST if it needs a login. MAIL_FROM is the sender's address, and SITE_URL is where a mail's links lead.
