# The Street's Noise Diary

Neighbors of a loud venue each log when a disturbance began and ended, and how bad it was, or time it as it happens. Every night is drawn as a band that darkens as more households report the same minutes. A summary, to print or download, totals the quiet-hour minutes that at least two households confirm. [NOTES.md](NOTES.md) has the rules.

## Starting it

    ADMIN_EMAIL=you@example.com ADMIN_PASSWORD=a-long-password stet run --watch

Open http://127.0.0.1:8081 and sign in with those. You're the coordinator, and the first screen lists what to set up. Neighbors join or are invited by email, which `stet run` prints, and then wait for you to put them in a household. The server also starts with no settings, but then has no coordinator.

Coordinators read every note, decide who counts as a household, and can demote or disable each other.

`stet run --watch` and `stet test` need Node 22.15 or later, and some tests need Chromium.

## What's proved and what's tested

Proved of one night's entries, in src/tally.stet and share/night.stet:
- A household counts once in a minute if any of its entries covers it and the clocks didn't skip it. Otherwise it doesn't count.
- The total is exactly the quiet-hour minutes that two different households reported, leaving out any that the clocks skipped. So one household alone always totals 0, and no total is longer than the quiet hours.
- Each stretch of a band has the right number of households for all of its minutes. That no reported minute is missing from the band is only tested.
- Times on either side of midnight make one span, with all the minutes between them.

Finding a night's entries, its quiet hours and its skipped hour is only tested. So is adding nights up into the summary.

Proved of every mutation, in src/rules.stet:
- Only a coordinator changes the households, who lives in them, the quiet hours or the street's details.
- People write only their own entries and notes, for the household that they live in.
- Only its author deletes an entry, until they move out. After that, only its household or a coordinator does.
- A household that has people or entries isn't removed.
- A note belongs to its entry's household, and is deleted with it.

Only one function can open a note, and it's proved to do so just for the note's household and for coordinators. That no reply then gives a note away is tested, by playing a scene with one and without, and comparing all that outsiders are sent.

That nobody logs for two households in one night is checked on every change, and isn't proved.

Everything else is only tested, including all of the page. Its figures, and where it draws a band, are compared with answers worked out by hand. test/full_year.py runs a year of entries through the built server.

## The code
Start at src/state.stet for the data, src/rules.stet for how it may change, and src/access.stet for who may see it. The page starts in site/src/app.stet, and share/ has what both sides use.

The page uses Stet's look, data tables, dialogs, menus, toasts, tooltips, combobox and icons. Two parts that might have fitted were left:
- The chart of nights isn't an extra/data_table. Its rows share one time axis, which would be lost when they turned into cards on a phone.
- A household is picked with a plain select and not a combobox, since a street has few.

## Putting it online
Stet's pages are experimental, and `stet doc KNOWN.pages` lists their known bugs.

For a hosting service, run `stet release --verify --target x86_64-linux-gnu` and then `stet deploy docker`, which adds a Dockerfile and out/backup. Ship everything in out/, and give it these settings. `stet doc DEPLOY BACKUPS` has the rest.
- HOST=0.0.0.0 serves other machines, and PORT is 8080 by default. HOSTS lists the names that people call it by, separated by commas, such as notes.example.com or a router's nas.lan or nas.fritz.box. The server refuses any other, apart from an address or a local name such as localhost.
- STET_BEHIND_PROXY=https says that a proxy in front of it handles TLS. With no proxy, as on a local network, set it to `none`. Passwords and cookies then travel unencrypted.
- DATA is the folder that it saves in, which has to be on a disk that lasts. After the first start, set DATA_THERE=1, so that it won't start empty if that disk is missing. Back it up with `out/backup --from FOLDER --to NEW_FOLDER`, and never with cp.
- ADMIN_EMAIL and ADMIN_PASSWORD add a coordinator. Use an address that's yours, since its mail can reset the password. If no coordinator can sign in, a new address adds another.
- SMTP is the mail relay's HOST:PORT, and SMTP_LOGIN is user:password@HOST if it needs a login. MAIL_FROM is the sender's address, and SITE_URL is where a mail's links lead. Without mail nobody can join, so to try a built server on your own machine, set SMTP=log.
