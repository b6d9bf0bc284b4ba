# The Street's Noise Diary

This web app is for neighbors of a loud venue who want evidence to bring to a meeting. Each person logs when a disturbance began and ended and how bad it was, or times it as it happens. Every night is drawn as a band that darkens as more households report the same minutes.

A summary, to print or download, totals the minutes in the venue's quiet hours that at least two households confirm. It says how many of those were *prompt*, or logged at the time, and compares the total with earlier nights. A coordinator can keep a summary as a numbered report, which never changes.

Coordinators set the quiet hours, and decide who lives in each household and from which *first night*. They read every note, and can demote or disable each other. [NOTES.md](NOTES.md) has the rules.

## From an empty street to a summary

Start the server in this folder. It saves to data/, so the street is empty the first time.

    ADMIN_EMAIL=cora@example.com ADMIN_PASSWORD=a-long-password stet run

1. Open http://127.0.0.1:8080, and sign in with that address and password. You're the coordinator.
2. Under **Quiet hours**, name the street and the venue, check the time zone, and press **Save details**. Press **Add quiet hours**, change the first night to 1 June 2026, leave the hours at 11 PM to 7 AM, and save them.
3. Under **People**, add the households "No. 1" and "No. 3". Press **Invite someone**, and invite Dev at dev@example.com. Then use each person's **Choose…** button to put yourself in No. 1 and Dev in No. 3, both from the start.
4. Under **Nights**, press **Log a disturbance**. Enter the evening of 5 June 2026, from 11 PM to 1 AM, choose a rating, and save the entry.
5. The terminal has printed Dev's invitation. Open its link in a private window, choose a password, and sign in as dev@example.com. Log the same evening from 11:30 PM to 2 AM.
6. Under **Summary**, enter 1 June and 7 June 2026, and press **Show**.

The summary totals **1 h 30 min**, with two households confirming, since both heard the noise from 11:30 PM to 1 AM. None of it is prompt, because it was logged long afterward.

Neighbors can also join by themselves, and then wait for a coordinator to put them in a household.

## What's proved and what's tested

`stet prove` checks the proofs, and `stet test --scripts` runs the tests, which need Node 22.15 or later, and for some, Chromium. The proofs are about the server, and about calls that return. They trust Stet's store and its word on who is calling, and they leave out the years 0 and 9999.

**Totals.** It's proved that a night's total is exactly the quiet-hour minutes that two different households reported, leaving out any that the clocks skipped, and that its prompt minutes are those that two reported promptly. A household counts once in a minute, the band has every reported minute, and a disturbance that crosses midnight is one span in one night. Using the street's time zone, finding the hour that the clocks skip, and editing or removing quiet hours are only tested.

**Entries.** It's proved that logging, correcting and finishing a timer each save what was given, with the mark that it earned, and touch no other entry. It's only tested that an end that's still to come is refused, that nobody logs before their first night begins, and that a timer saves the moments when its buttons were pressed.

**Moves.** It's proved that a move takes just that person's entries from their first night on, changes nothing about those but their household, and loses or rewords no note. The first night is taken on the coordinator's word.

**Summaries.** It's proved that the total, the charts, the longest run and the households confirming are right for the summary's nights. The earlier nights are as many, fall on the same weekdays, and have the figures that asking for their dates gives. The quiet hours that a summary states are only tested.

**Reports.** It's proved that only a coordinator keeps or withdraws one, that it's saved whole, and that it never changes, except to be marked withdrawn. It's only tested that what's kept is the summary that was on the screen.

**Who may change what.** It's proved that no request breaks the rules in src/rules.stet, which are also checked on every change. For example, only a coordinator changes the street, people log only in their own name, and nobody has entries for two households in one night. Those proofs don't cover rows that another release saved.

**Privacy.** It's proved that a note's text is given only to coordinators, and to those in its household who had moved in by its night. A note makes no difference to anyone else's reply from today's queries for neighbors, or from the mutations that write notes, though nothing is proved of how long a reply takes. Those queries show a neighbor who has no household only their own account. The other routes are only tested, as is that a night, a summary or a report names no other household.

**Everything else is only tested,** including accounts, opening data that earlier releases saved, and all of the page, which works out how much more or less a total is. Figures are compared with answers that were worked out by hand, and with a plain model in src/model.tests. src/access.tests tries each route as each kind of user, and test/full_year.py runs two years of entries through the built server.

## Limits
- When the clocks go back, the repeated hour counts once, and reports of its two passes confirm each other. Noise from 1:50 until the second 1:10 can't be logged as one entry. A timer that's started or stopped in that hour vouches only for the minutes between the two times that the clock showed.
- A night has one stretch of quiet hours, which can't cross noon. So a quiet afternoon as well can't be recorded.
- Nothing warns that giving an agreement a first night before an older one's hands its own nights to the older one.
- "Use Monday's hours every night" does nothing if Monday has none.
- The diary can't tell a quiet night from one that nobody logged. A comparison says how many of its earlier nights are from before the first entry, but any later night with no entries counts as quiet.
- A comparison doesn't say that the summary's last night isn't over. So a summary that ends tonight, as the one that opens by default does, leans toward "less". No report can include such a night.
- A first night is a whole night, and can't be after today. So if a household changes hands after noon, the new tenant can read what the last one logged since that noon, unless they're put in it the next day.
- A half-written note can stay on a device for six months, unless its writer saves it, cancels or signs out.
- There's no cap on entries. A neighbor with a script could slow everyone's screens, and their entries could only be deleted one at a time, after moving them out.
- Whether an entry is prompt goes by the server's clock, and by the time zone that a coordinator has set.
- The timer's form doesn't warn that added minutes can make the entry late.
- A report keeps its figures, names and hours. The page's fixed words around them, such as "How this was counted", are those of the release that draws it.
- "Since it was kept", under a report, doesn't recheck the report's comparison.
- On paper, only the first page has the time axis, the report's number and "Withdrawn".
- One move can take about 64 MiB of entries and notes, which is some 30,000 entries with 2,000 letters in each note. A larger one is refused whole, and can be made in stages, each with an earlier first night.

## The code
Start at src/state.stet for the data, src/rules.stet for how it may change, and src/access.stet for who may see it. The page starts in site/src/app.stet, and share/ has what both sides use. Each claim is beside the code that it's about, apart from those in src/privacy.stet.

`stet run --watch` follows your edits, and serves the page at http://127.0.0.1:8081. The links in the mail that it prints still have port 8080, so change that by hand.

The page uses Stet's look, data tables, dialogs, menus, toasts, tooltips, combobox, drafts and icons. Two parts that might have fitted were left:
- The chart of nights isn't an extra/data_table. Its rows share one time axis, which would be lost when they turned into cards on a phone.
- A household is picked with a plain select and not a combobox, since a street has few.

## Putting it online
Stet's pages are experimental. For a hosting service, run `stet release --verify --target x86_64-linux-gnu` and then `stet deploy docker`, which adds a Dockerfile and out/backup. Ship everything in out/, and give it these settings. `stet doc DEPLOY BACKUPS` has the rest. An earlier release may not open this one's data once a report has been kept, so going back to one takes a backup.
- HOST=0.0.0.0 serves other machines, and PORT is 8080 by default. HOSTS lists the names that people call it by, separated by commas, such as notes.example.com or a router's nas.lan or nas.fritz.box. The server refuses any other, apart from an address or a local name such as localhost.
- STET_BEHIND_PROXY=https says that a proxy in front of it handles TLS. With no proxy, as on a local network, set it to `none`. Passwords and cookies then travel unencrypted.
- DATA is the folder that it saves in, which has to be on a disk that lasts. After the first start, set DATA_THERE=1, so that it won't start empty if that disk is missing. Back it up with `out/backup --from FOLDER --to NEW_FOLDER`, and never with cp.
- ADMIN_EMAIL and ADMIN_PASSWORD add a coordinator. Use an address that's yours, since its mail can reset the password. Starting with a new address adds another, as when no coordinator can sign in.
- SMTP is the mail relay's HOST:PORT, and SMTP_LOGIN is user:password@HOST if it needs a login. MAIL_FROM is the sender's address, and SITE_URL is where a mail's links lead. Without mail nobody can join, so to try a built server on your own machine, set SMTP=log.
