# The Street's Noise Diary

Neighbors of a loud venue each log when a disturbance began and ended, and how bad it was, or time it as it happens. Every night is drawn as a band that darkens as more households report the same minutes. A summary, to print or download, totals the quiet-hour minutes that at least two households confirm, and says how many of those were logged at the time. It compares that total with as many earlier nights, on the same days of the week. A coordinator can keep one as a numbered report, which never changes. [NOTES.md](NOTES.md) has the rules.

## Starting it

    ADMIN_EMAIL=you@example.com ADMIN_PASSWORD=a-long-password stet run --watch

Open http://127.0.0.1:8081 and sign in with those. You're the coordinator, and the first screen lists what to set up. Neighbors join or are invited by email, which `stet run` prints, and then wait for you to put them in a household. The server also starts with no settings, but then has no coordinator.

Coordinators read every note, decide who lives in each household and from which night, and can demote or disable each other.

`stet run --watch` and `stet test` need Node 22.15 or later, and some tests need Chromium.

## Limits
- When the clocks go back, the repeated hour counts once, and reports of its two passes confirm each other. Noise from 1:50 until the second 1:10 can't be logged as one entry. A timer that's started or stopped in that hour vouches only for the minutes between the two times that the clock showed.
- A night has one stretch of quiet hours, which can't cross noon. So a quiet afternoon as well can't be recorded.
- The diary can't tell a quiet night from one that nobody logged. A comparison says how many of its earlier nights are from before the first entry, but any later night with no entries counts as quiet.
- A comparison doesn't say that the summary's last night isn't over. So a summary that ends tonight, as the one that opens by default does, leans toward "less". No report can include such a night.
- A first night is a whole night, and can't be after today. So if a household changes hands after noon, the new tenant can read what the last one logged since that noon, unless they're put in it the next day.
- There's no cap on entries. A neighbor with a script could slow everyone's screens, and their entries could only be deleted one at a time, after moving them out.
- Whether an entry is prompt goes by the server's clock, and by the time zone that a coordinator has set.
- A report keeps its figures, names and hours. The page's fixed words around them, such as "How this was counted", are those of the release that draws it.
- One move can take about 64 MiB of entries and notes, which is some 30,000 entries with 2,000 letters in each note. A larger one is refused whole, and can be made in stages, each with an earlier first night.

## What's proved and what's tested

The proofs are about the server, and about calls that return. They take Stet's store, and its word on who is calling, on trust. Those about times leave out the calendar's two ends, in the years 0 and 9999. That "the street's clock" is in the time zone that a coordinator chose is only tested.

**Times** (share/night.stet, src/timer.stet and src/diary.stet). It's proved that:
- A time falls in the night that began at the latest noon. Times on either side of midnight make one span, which starts and ends at just those times.
- A timer suggests the night and the minutes that the street's clock showed at its saved start and stop. If it's stopped in another night, it suggests no end.
- Logging, finishing a timer and correcting each save the night, times, rating and note that were given. Neither they nor deleting touch any other entry or note.
- The step that saves a new entry accepts every valid one.
- An entry is refused if it's wholly within the hour that's skipped when the clocks go forward.
- Someone can start a timer just if they have a household, their first night there has begun, and they have no timer already.

It's only tested that an end that's still to come is refused, that nobody can log before their first night begins, and that a timer saves the moments when its buttons were pressed. A timed entry's mark rests on those moments too. That a half-written entry comes back with its night is only tested, on random ways of filling in the form and leaving it.

**Marks** (src/marks.stet, src/diary.stet and src/timer.stet). It's proved that:
- A new entry is prompt if it's saved before the next night ends, by the street's clock. It's also prompt if it's finished from a timer that started and stopped in its night, and ran for all of its minutes. Any other is late. Each is saved with the time that the clock showed.
- A correction that keeps the night and adds no minute keeps the mark, and any other is judged by when it's saved. None makes a prompt entry late unless the page says that it gave a warning.
- The night that the server gives the log form is never before that person's first.

When the form shows its warning is only tested.

**A night** (src/tally.stet, src/nights.stet and src/quiet_hours.stet). It's proved that:
- It's worked out from all the entries that are saved for it, and no others. Its quiet hours are its weekday's, in the latest agreement that has started by then.
- The step that saves new quiet hours keeps each weekday's as given, and changes no other agreement. The rest of editing or removing an agreement is only tested.
- A household counts once in a minute if any of its entries covers it and the clocks didn't skip it. Otherwise it doesn't count.
- The total is exactly the quiet-hour minutes that two different households reported, leaving out any that the clocks skipped. So one household alone always totals 0, and no total is longer than the quiet hours.
- The prompt minutes are exactly those of the total that two different households reported in prompt entries, which is what would be totalled if there were no others. Each stretch of the band has the right number of them.
- The band has each reported minute once, in order, with the right number of households, and has no other minutes. The stretches that it marks as counting are exactly the total's minutes. Each stretch has the worst rating of the entries that overlap it.
- A page has the 28 nights up to the one that was asked for, or up to tonight, for any date since 1970.
- Nobody who has a household or is a coordinator is refused a night, a page or a summary.

Finding the skipped hour is only tested, against every time zone's changes from 2000 to 2030. So is the number of households on a night's own screen.

**A move** (src/households.stet). It's proved that:
- It's accepted just if the person and the household exist, the first night is from the start or from 2000 up to today, nobody else has changed their home meanwhile, and the form sent the number of entries that the server finds to take.
- It saves the household and the first night that were given, and changes nobody else's.
- That person's entries from that night on are then in that household, and nothing else about any entry has changed. Moving out changes no entry.
- Every entry's note reads the same to a coordinator afterward.
- The first night that the server offers for another household shows them none of the entries that it then has for nights before today.

Which such night the form offers, the number that it shows, and opening data from before there were first nights are only tested. The proofs take a first night on the coordinator's word. An entry from before there were any may be for a household that its author didn't live in on the night.

**The summary** (src/summary.stet). It's proved that:
- It has the dates that were asked for, unless they're after tonight, backward or over a year apart. Its total and its prompt minutes each add every night between its dates once.
- Each minute of the total is in the right bar for its weekday, its hour and its worst rating. So each chart adds up to the total, as do the nights that are listed, each of which has its own band and total.
- Every minute of its longest run counts, apart from any that the clocks skipped. Its length leaves those out, and no night has a longer one.
- Its households confirming are exactly those that reported a minute of the total.
- It says that some entries have no mark just if one of its nights has such an entry.

The quiet hours that it states are only tested, against each night's own.

**The comparison** (src/earlier_nights.stet and src/summary.stet). It's proved that:
- Every summary that starts after the year 1 has one, whoever asks. The summary's own figures, as above, come from its own nights alone.
- The earlier nights are its own, moved back by the fewest whole weeks that leave no night in both. There are as many, each is on the same weekday as the night that it's paired with, and none is in both periods.
- Their total and nights disturbed count each of them once, by its own quiet hours. They're exactly what asking for the earlier dates gives.
- It has figures if any earlier night has an entry, and otherwise has none. With figures, it says that the quiet hours weren't the same exactly when some pair of nights had different ones.
- With figures, it says when the diary began exactly if that's after its first earlier night. That's the earliest night for which anybody has an entry, and it counts just the earlier nights before it.

The page works out how much more or less the total is, and how many earlier nights there are in all. Those and the wording are only tested.

**Reports** (src/reports.stet). It's proved that:
- A coordinator can keep a summary exactly when its last night has ended, and the fingerprint that the page sends matches the summary as it stands. That summary is saved whole, with its comparison, under a new number, with the title and the street's date.
- Anyone who may see the street can open any report, and gets what was saved, and whether it's withdrawn. Withdrawing one marks no other.
- "Since it was kept" lists exactly those of the report's own nights whose total or prompt minutes differ today, and today's figures are right. Reading a night's old figures out of the report is only tested.

The fingerprint is a SHA-256 hash. That it changes whenever the summary does, so that what's kept is what was shown, is only tested. So are the page's check that the date fields match the summary, the list of reports, the name of a withdrawn report's spreadsheet, and that reports which earlier releases kept read as they did.

**Every mutation** (src/rules.stet). These are proved, and checked again on every change:
- Only a coordinator changes the households, who lives in them and since when, the quiet hours, the street's details or someone else's name.
- People write only their own entries and notes, for the household that they live in and a night since they moved in, and touch only their own timer. The one exception is that a coordinator can take an entry and its note, otherwise unchanged, to the household that its author lives in, if they had moved in by its night.
- Whenever someone's household or first night changes, none of their entries from that night on is left with another household.
- Only its author deletes an entry, until it's left behind. After that, nobody edits it, and only a coordinator or someone in its household who had moved in by its night deletes it.
- An entry is only saved as prompt if all its minutes were prompt already, the next night hasn't ended, or its author's timer ran for them. When it was first saved never changes.
- Only a coordinator keeps or withdraws a report. They're numbered from 1 with no gaps, and no report or withdrawal is ever changed or removed.
- A household that has people or entries isn't removed.
- A note belongs to its entry's household, and is deleted with it.
- Nobody has entries for two households in one night.

Those proofs don't cover rows that another release saved, so the last three rules are checked on all the rows when a new release starts.

**Privacy** (src/privacy.stet, src/access.stet and src/diary.stet). It's proved that:
- Only one function can give a note's text, and it does so just for coordinators, and for those in its household who had moved in by its night. The rules also open notes, to see that a move hasn't reworded one.
- What a note says, and whether there is one, makes no difference to anyone else's reply or refusal. That covers every query that a neighbor can call, and the four mutations that write or delete a note. No note makes a difference to a move's reply, or to what's kept as a report.
- Writing a note puts nothing of it in the app's other tables.
- The diary lists for a neighbor only their own household's entries, from their own first night on. That a night, a summary or a report gives away no other household's name or people is only tested.
- A neighbor who has no household is refused each of those queries, apart from the one for their own account.

These proofs name the routes one by one, and say nothing of how long a reply takes. The other routes, and any that's added, are only tested, by playing a scene with a note and without, and comparing all that outsiders are sent. A new route that opens a note won't compile until it's listed in src/main.stet.

**Everything else is only tested,** including accounts and who becomes a coordinator, that the diary leaves out none of a household's entries, who sees an email address or a timer, and all of the page. Its figures, and where it draws a band, are compared with answers worked out by hand. src/access.tests tries each route as each kind of user, and searches for requests that break a rule. src/model.tests compares random moves, timers, entries, reports and comparisons with a plain model. On the built server, test/full_year.py runs two years of entries, a year's summary and comparison, a report and a move. test/old_data.py and src/main.tests open data that earlier releases saved.

## The code
Start at src/state.stet for the data, src/rules.stet for how it may change, and src/access.stet for who may see it. The page starts in site/src/app.stet, and share/ has what both sides use.

The page uses Stet's look, data tables, dialogs, menus, toasts, tooltips, combobox, drafts and icons. Two parts that might have fitted were left:
- The chart of nights isn't an extra/data_table. Its rows share one time axis, which would be lost when they turned into cards on a phone.
- A household is picked with a plain select and not a combobox, since a street has few.

## Putting it online
Stet's pages are experimental, and `stet doc KNOWN.pages` lists their known bugs.

For a hosting service, run `stet release --verify --target x86_64-linux-gnu` and then `stet deploy docker`, which adds a Dockerfile and out/backup. Ship everything in out/, and give it these settings. `stet doc DEPLOY BACKUPS` has the rest. An earlier release may not open this one's data once a report has been kept, so going back to one takes a backup.
- HOST=0.0.0.0 serves other machines, and PORT is 8080 by default. HOSTS lists the names that people call it by, separated by commas, such as notes.example.com or a router's nas.lan or nas.fritz.box. The server refuses any other, apart from an address or a local name such as localhost.
- STET_BEHIND_PROXY=https says that a proxy in front of it handles TLS. With no proxy, as on a local network, set it to `none`. Passwords and cookies then travel unencrypted.
- DATA is the folder that it saves in, which has to be on a disk that lasts. After the first start, set DATA_THERE=1, so that it won't start empty if that disk is missing. Back it up with `out/backup --from FOLDER --to NEW_FOLDER`, and never with cp.
- ADMIN_EMAIL and ADMIN_PASSWORD add a coordinator. Use an address that's yours, since its mail can reset the password. Starting with a new address adds another, as when no coordinator can sign in.
- SMTP is the mail relay's HOST:PORT, and SMTP_LOGIN is user:password@HOST if it needs a login. MAIL_FROM is the sender's address, and SITE_URL is where a mail's links lead. Without mail nobody can join, so to try a built server on your own machine, set SMTP=log.
