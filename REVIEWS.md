# Reviews

## 8 January 2027, at 9e5e234

### Bug: a half-written entry comes back under another night
In Europe/London, with quiet hours from 11 PM to 7 AM. Ann is in No. 1 and Dev is in No. 3.

1. Dev logs Friday 5 June 2026, from 11 PM to 1 AM.
2. At 9 AM on Saturday, Ann opens /log. "Evening of" shows 5 June, which is right, so she leaves it. She enters 23:00 to 01:00, Unbearable and the note "Friday drums", and is called away before she saves.
3. At 8 AM on Sunday her tab is reloaded, as a phone does by itself. Her times, rating and note are all still there, and she presses Save entry.

**The right answer** is an entry for Friday 5 June, and a total of 2 h for that night, since that's the form that she filled in. If it can't come back whole, she should be told that its night has changed.

**What it did:** the form came back with "Evening of" changed to 6 June and everything else as she left it, with no notice. The entry was saved for Saturday night, and marked prompt. Friday's total stayed at 0 min. When Dev had also logged Saturday, that night got 2 h that only one household had heard.

It's the same if she closes the tab and opens /log again, except that the page then says "What you had typed here has been put back." Any wait that passes 6 PM changes the date, even five minutes. The save is refused only while those times on the new night are still to come. A form that stays open keeps its night.

That was seen in scenes, and in Chromium on the built server. There, 2 PM to 4 PM on 7 January was typed at 5:52 PM, reloaded just after 6 PM, and saved for 8 January.

### For the owner to decide
These follow the ticket, README.md or NOTES.md, but could mislead or hurt someone. Each was tried.

- **A diary that began partway through the earlier nights shows a large rise.** With the same 2 h every night since logging began on 29 May, 1 to 28 June is "50 h more". Nothing says that 25 of the 28 earlier nights had no entries, and a report keeps that for good.
- **A report doesn't say when its comparison no longer holds.** That June was kept, and then 4 to 28 May were logged late, at 3 h each. The summary now says "25 h less". The report still says "50 h more", and under it, "None of its nights has a different total or prompt minutes today."
- **A summary that ends tonight leans toward "less".** This is the open question in NOTES.md. With the same 2 h every night, the week up to tonight is "2 h less" at 3 PM. The summary that opens by default always ends tonight.
- **When the clocks go back, two households can confirm noise that they didn't hear together.** On 25 October, one timed 1:10 to 1:30 before the change, and another an hour later. That made 20 confirmed, prompt minutes. A timer that ran for 110 minutes, from 12:30 to the second 1:20, suggests a span of 50.
- **A former housemate can delete someone's evidence.** Once Ann had moved, Ben deleted an entry that she had left behind. That night went from 2 h to 0 min. She can no longer see those entries, and isn't told.

One smaller thing isn't written down anywhere: if Monday has no quiet hours, "Use Monday's hours every night" does nothing, and says nothing.

### What else was tried, with nothing found
- On the built server, 400 random summaries agreed with a separate model in their totals, comparisons and stated quiet hours. They covered 1 to 366 nights, 3,076 entries, four agreements and the changes of the clocks, and were asked for after a `kill -9`. Paging through two households' diaries left nothing out.
- A visitor, a newcomer and another household got nothing that isn't theirs, from calls or from pages that the server draws. A half-written note wasn't shown to the next person to sign in on that browser.
- Several reports kept at once, two coordinators demoting each other at once, lost and repeated requests, and a move or a change of quiet hours under an open form.
- Invitations that were repeated, expired, disabled or withdrawn. Odd names and titles, the longest note, old names of time zones, and the calendar's ends.
- With 20,000 entries in one night, the nights, that night and the summary each answered another household within 0.2 s.
- In Chromium: printing in dark mode, a screen 360 pixels wide, nine locales in several time zones, and bad addresses.

## 8 January 2027, a second review, at d7d71bf

Dates are in Europe/London, with quiet hours from 11 PM to 7 AM.

### The bug above is still there, and doesn't need a reload
Ann fills in /log and leaves the suggested date, presses Diary, and a day later presses Back. Her note is as she left it, but "Evening of" has gone from 7 to 8 June, with no notice. That was seen in a scene.

### A small bug: a diary with 30 entries says "Nothing has been logged yet."
1. Ann has 31 entries, one for each night of December.
2. She opens Diary and presses "Older entries", which shows the oldest alone.
3. She deletes it.

**The right answer** is her other 30 entries, or words that say there are no older ones.

**What it did:** under "The diary of No. 1" it said "Nothing has been logged yet." Straight after a deletion, that reads as if the whole diary had gone. Nothing is lost, and "Latest entries" shows the 30. That was seen in a scene, and in Chromium on the built server.

### For the owner to decide
These follow README.md or NOTES.md, but could mislead or hurt someone. Each was tried.

- **Someone who moves in before noon gets the last tenant's last night.** Ann logged 5 June with a note, and was moved out. At 9 AM on 6 June the form offered 5 June as Eve's first night in that household, and refused 6 June. Saved as offered, Eve could read Ann's note, and her diary offered to delete the entry. The only way around it is to wait until noon.
- **Finishing a timer can make the entry late for good, with no warning.** Ann timed Friday from 11:05 PM to 1 AM. On Monday she finished the entry, and put 11 PM, when the noise really began. It was marked late, so the night had 0 prompt minutes, where the timer's own times would give 115. Correcting it back to 11:05 left it late. The form for a correction warns of this, but the timer's doesn't.
- **"Keep as a report" ignores dates that are typed beside it until Show is pressed.** With November on the screen, the coordinator typed 1 to 31 December and the title "December", and pressed Enter. Report 1, "December", has November's nights, and can only be withdrawn. From the summary that opens by default, the same steps are refused with "Choose an earlier last night", though the field shows one.
- **Giving quiet hours a first night before an older agreement's takes away all their own nights.** With one agreement from January 2025 and another from June 2026, the second was edited to start in June 2024. The total for 5 June 2026 went from 1 h to 2 h. The form said only "Totals for the nights before it won't change", though it does warn when a first night is made later.
- **On paper, only the first page has the time axis, the key and the column headings.** On A4, a report of four weeks had 4 of its 27 bands there, and the rest overleaf with no times. Its number and "Withdrawn" are on the first page alone too.

### What else was tried, with nothing found
- In Chromium on the built server, with real key presses: dates and times typed while others log, half-cleared fields, a time zone that's typed and not picked, a double click on Remove, eight tabs at once, and typing before the script has loaded.
- Notes stayed private through Back after signing out, another person signing in over a half-written form, and a demotion or a move under an open diary. Someone with no household was sent nothing while others logged, and repeating another person's request with its key was refused.
- A reload or Cancel partway through a move, new quiet hours or a correction. Saving offline, and finishing a timer across lost replies and a restart.
- Notes with control characters, leading line breaks, markup or 2,000 emoji came back unchanged from a correction.
- With 20 households logging for two years, a year's summary answered in 0.2 s and was drawn in 1.6 s. Its spreadsheet's 9,329 rows added up to the total.
- A data file that's cut short stops the server, with the reason. A second server on the same folder waits, and a folder that's reached by a link works. Restarting with ADMIN_EMAIL set to a neighbor's, an invited or a disabled address gave nobody the role or their access back.
