# How Long We Were Dark

Few people know exactly when a power cut began or ended, which makes it hard to complain about one. With this web app, neighbors report any moment when they noticed the power on or off. A coordinator groups the reports under a storm, and says what duration is worth complaining about. The app shows the shortest and the longest that each street could have been dark, says whether that's definitely, possibly or definitely not past the duration, and drafts the complaint.

## From no streets to a complaint
You need Stet, and Node 22.15 or later. Start the app from this folder:

    ADMIN_EMAIL=you@example.com ADMIN_PASSWORD=a-long-password stet run --watch

In this example you play every part, and the power went off yesterday. Use yesterday's date with each time.

1. Open http://127.0.0.1:8081, and sign in with that email address and password.
2. Open **Streets**, type `Elm Street`, and press **Add street**.
3. Open **My street**, choose Elm Street, and press **This is my street**.
4. Press **Earlier**, and send these four reports. For each, choose the power, enter the date and time, and press **Send report**.
   - The power was on at 10:00 AM.
   - It was off at 11:00 AM.
   - It was off at 4:00 PM.
   - It was on at 5:00 PM.
5. Open **Storms**, and press **New storm**. Name it `Gale`, and have it run from 9:00 AM until 6:00 PM. Enter `4` under **Hours**, and press **Add storm**.
6. The chart now shows Elm Street with a solid bar from 11:00 AM to 4:00 PM, and a pale hour at each end. Its shortest is **5 h** and its longest is **7 h**, so it's **Definitely** past 4 h.
7. Press **Draft a complaint**. The app doesn't send the letter, so **Copy letter** lets you paste it into an email. It has these lines, with yesterday in place of DAY:

       These streets were without power for more than 4 h:
       - Elm Street: Dark for at least 5 h, and at most 7 h. Seen off from DAY, 11:00 AM to DAY, 4:00 PM. Witness: Admin.

If you close the letter, press **Edit storm** and save 6 hours, the street is only **Possibly** past that. With 7 hours it's **Definitely not**.

## With real neighbors
Neighbors join with a mailed code, which `stet run` prints, and choose their street once. An admin can do all that a coordinator can, and appoints coordinators under **People**. Admins can demote or disable each other.

A street is taken to have had one cut. So a report of power between two reports of darkness is a conflict, and the verdict is withheld. On the street's screen, its author or a coordinator can set a wrong report aside. If the power really came back, a coordinator confirms the report, which divides the darkness into two cuts. Each storm's measure says whether its duration applies to the longest cut, or to all cuts together.

**Take care over a storm's hours,** since the app doesn't point out either of these:
- A storm with no end joins cuts that are weeks apart. If nobody reported power between them, the letter says that the street was dark all that time. So give a storm its end once it's over.
- A storm that starts too late hides darkness, since darkness before its start counts for nothing. A street that was past the duration may then only be "possibly". So start it no later than the first report of darkness.

**The order of two confirmations can matter,** since power in a later cut's first dark minute isn't a conflict, and so can't be confirmed. Take off at 1:00, on at 2:00, both off and on at 3:00, and off at 4:00. Confirming 2:00 gives two cuts, and 3:00 is then refused, but confirming 3:00 and then 2:00 gives three. Withdraw a confirmation to start again.

## Working on it
    stet prove --thorough             # proves the claims
    stet test --thorough --scripts    # runs the tests, some of which need Chromium
    stet accept                       # records the saved types, after they change

NOTES.md has the rules. In the code, start at share/outage.stet, which works out the cuts, lengths and verdicts, src/rules.stet, which every change has to pass, and src/access.stet, which says who may see and do what. The screens are in site/src/.

## What's proved
A report *counts* if it isn't set aside, and is in the storm's hours or is of power within 24 hours of them. These hold for the reports that count on one street in one storm. Each but the first names its file in share/outage_proofs/.
- Unless there's a conflict, all the darkness that was seen is in a cut, and only a confirmation divides two cuts (share/outage.stet).
- The verdict is withheld exactly when there's a conflict. No cut's certain darkness runs across a report of power, and no two cuts overlap (conflicts.stet).
- More reports never overturn a definite verdict, apart from a conflict and the two exceptions in rule 15 of NOTES.md (more_reports.stet).
- If the reports and confirmations are true, and the street had just the cuts that are shown, or at most one if none was seen, then its real figure is between the shortest and the longest. So a definite verdict is never wrong (truth.stet).
- On the same assumptions, a street is only "possibly" past the duration if either answer fits its reports. With a report and at most one cut, its lengths are as close together as the reports allow (doubt.stet).

These hold for the server, whose files are in src/.
- A chart has every street, and each verdict comes from just the saved reports that count. The first screen gets the latest storm that has started, or else the next (findings.stet).
- Everyone who's named as a cut's witness made a report of darkness that counts toward it. A coordinator is sent them all, and a resident is sent no name but their own for another street (witnesses.stet).
- A report is saved in its sender's name, for their own street and a time that has come, and is never reworded or deleted. Only its author or a coordinator sets it aside, and only a coordinator confirms it, changes storms and streets, or moves someone. Storms never overlap (rules.stet).
- A valid new report within the day's limit is accepted, and is saved as it was sent. Only a conflict can be confirmed. Setting aside, restoring, confirming or withdrawing touches no other report (reports.stet, set_asides.stet and confirmations.stet).
- A resident's lists of reports have only their own and their street's, and the query for email addresses gives them none (reports.stet, logbook.stet, findings.stet and account.stet).

The proofs stop at what a query or a mutation returns, and don't cover a call that panics. They trust Stet's store and its sign-in. Rows that another release saved are only checked at start-up, for overlapping storms and unlisted streets.

## What's only tested
- All that the page shows is only tested, including the bars, the sentences, the letter and the example above. So are accounts, and the tidying and alphabetical order of names.
- Tests check that nothing else in a reply gives away who made or decided on another street's report, what they wrote, or an email address. They also check that visitors and disabled people are refused, and that residents can't use the coordinators' queries. How long a reply takes isn't tested.
- Tests check that "Right now" keeps the time of the press, and that a report that failed is offered again.
- The two rules about invitations are tested, and checked on the changes that could break them. That an earlier release's invitation keeps working has only been tried by hand.
- Tests check the counts and order of reports, which buttons are offered, that the other allowed calls succeed, and that no request gets a 500. The proofs assume that working out the cuts and tidying a name always end. Each race is tried in only 10 to 20 orders.

## Stet's parts
The page uses the starter's look, data_table, dialog, menus, tabs, toasts, tooltips and icons. It leaves out four parts.
- The chart isn't a data_table, since its rows are one drawing on a shared axis, in a fixed order.
- It isn't zoomable, which would enlarge the labels too. A street's own screen has a wider bar and the exact times.
- A street isn't chosen by combobox, since a neighborhood has few, and a phone's own picker does that well.
- A report that failed isn't kept by drafts.Autosave, which would keep it through a sign-out, list it in other tabs and lose the time of its first try.

## Putting it online
Stet's pages are experimental, and `stet doc KNOWN.pages` lists their known bugs.

**Anyone who can reach the app can join and choose any street,** since neighbors need to do that in mid-storm. Nobody checks where they live. So a stranger can read one street's names and notes and change its verdict, and with more email addresses, every street's. A few hundred accounts could overload the Reports table for good. A coordinator can move or disable them, though their reports count until each is set aside.

To make joining by invitation only, set `anyone_may_join` to `false` in share/joining.stet, and release the app again. Coordinators then invite each neighbor under People. Those who have already joined keep their accounts.

The app is sized for a neighborhood. The Reports table loads every report that its reader may see, which is 3 MB for 10,000 with short notes. It's refused by the time there are 100,000 with the longest notes.

**Invitations from before the app saved their senders keep working,** even if whoever sent one is demoted or disabled. So after upgrading, look under People, and withdraw any that you don't trust. Sending one again, or setting its role, gives it a sender.

An earlier release won't open the data once it has something that the release doesn't know, such as an invitation's sender or a confirmation. So take a backup before you upgrade.

For a hosting service, run `stet release --verify --target x86_64-linux-gnu` and then `stet deploy docker`, which adds a Dockerfile and out/backup. Ship everything in out/, and give it these settings. `stet doc DEPLOY BACKUPS` has the rest.
- HOST=0.0.0.0 serves other machines, and PORT is 8080 by default. HOSTS lists the names that people call it by, separated by commas, such as notes.example.com or a router's nas.lan or nas.fritz.box. The server refuses any other, apart from an address or a local name such as localhost.
- STET_BEHIND_PROXY=https says that a proxy in front of it handles TLS. With no proxy, as on a local network, set it to `none`. Passwords and cookies then travel unencrypted.
- DATA is the folder that it saves in, which has to be on a disk that lasts. After the first start, set DATA_THERE=1, so that it won't start empty if that disk is missing. Back it up with `out/backup --from FOLDER --to NEW_FOLDER`, and never with cp.
- ADMIN_EMAIL and ADMIN_PASSWORD add an admin. Use an address that's yours, since its mail can reset the password. If no admin can sign in, a new address adds another.
- SMTP is the mail relay's HOST:PORT, and SMTP_LOGIN is user:password@HOST if it needs a login. MAIL_FROM is the sender's address, and SITE_URL is where a mail's links lead.
