# How Long We Were Dark

Neighbors report when they noticed the power on or off. A coordinator groups the reports under a storm, and says what duration is worth complaining about. The app draws each street's outage as a solid bar with pale ends, marks it as definitely, possibly or definitely not past that duration, and drafts the complaint. It's a web page and its server, written in Stet.

## Starting it
This needs Node 22.15 or later, and the tests of the bars need Chromium.

    ADMIN_EMAIL=you@example.com ADMIN_PASSWORD=a-long-password stet run --watch

Sign in at http://127.0.0.1:8081, and add your streets. Neighbors then join with a mailed code, which `stet run` prints. An admin can do all that a coordinator can, and appoints coordinators under People. Admins can demote or disable each other.

    stet prove --thorough             # proves the claims
    stet test --thorough --scripts    # runs the tests
    stet accept                       # records the saved types, after they change

NOTES.md has the rules and the open questions. In the code, start at share/outage.stet, which works out the lengths and verdicts, src/rules.stet, which every change has to pass, and src/access.stet, which says who may see what. The screens are in site/src/.

## What's proved
For any reports of one street, assuming one cut (share/outage_proofs.stet):
- Every cut that fits the reports is between the shortest and the longest, so "definitely" and "definitely not" are never wrong about it. That includes a cut that began before the storm, or outlasted it.
- Where darkness was seen, the lengths can't be narrowed, and a street is "possibly" only if its reports leave the answer open.
- The verdict is withheld exactly when power was reported between two reports of darkness, or at the same time as one.

For every call that changes data (src/rules.stet), taking Stet's store on trust:
- A report is in its author's name, for their own street, and not for the future. It's never reworded or deleted.
- Only its author or a coordinator sets a report aside. Only the author restores what they set aside, and only a coordinator the rest.
- Only a coordinator changes storms, streets, or where someone lives once they've chosen.
- Storms never overlap, and a street with residents or reports isn't removed.

It's also proved that the function that opens a whole report only does so for its author, its street or a coordinator.

## What's only tested
- That a street's figures come from just its reports in that storm, without those that are set aside, and are compared with the storm's duration.
- That the longest length of a cut that nobody saw isn't overstated.
- That allowed calls succeed, and that refused ones say why, including with old screens, races, lost replies and restarts.
- That no reply leaks a note to another street, or an email address to a resident.
- Accounts, and all that the page shows: the figures, the bars, the sentences and the letter.

## Stet's parts
The page uses the starter's look, data_table, dialog, menus, tabs, toasts, tooltips and icons. It leaves these:
- data_table for the chart, whose rows are one drawing on a shared axis, in a fixed order.
- zoomable, which would enlarge the labels along with the bars. A street's own screen has a wider bar and the exact times.
- combobox for choosing a street, since a neighborhood has few, and a phone's own picker does that well.

## Putting it online
Stet's pages are experimental, and `stet doc KNOWN.pages` lists their known bugs.

For a hosting service, run `stet release --verify --target x86_64-linux-gnu` and then `stet deploy docker`, which adds a Dockerfile and out/backup. Ship everything in out/, and give it these settings. `stet doc DEPLOY BACKUPS` has the rest.
- HOST=0.0.0.0 serves other machines, and PORT is 8080 by default. HOSTS lists the names that people call it by, separated by commas, such as notes.example.com or a router's nas.lan or nas.fritz.box. The server refuses any other, apart from an address or a local name such as localhost.
- STET_BEHIND_PROXY=https says that a proxy in front of it handles TLS. With no proxy, as on a local network, set it to `none`. Passwords and cookies then travel unencrypted.
- DATA is the folder that it saves in, which has to be on a disk that lasts. After the first start, set DATA_THERE=1, so that it won't start empty if that disk is missing. Back it up with `out/backup --from FOLDER --to NEW_FOLDER`, and never with cp.
- ADMIN_EMAIL and ADMIN_PASSWORD add an admin. Use an address that's yours, since its mail can reset the password. If no admin can sign in, a new address adds another.
- SMTP is the mail relay's HOST:PORT, and SMTP_LOGIN is user:password@HOST if it needs a login. MAIL_FROM is the sender's address, and SITE_URL is where a mail's links lead.
