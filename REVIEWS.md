# Reviews

## 8 January 2027, at 9e5e234

### Bug: a half-written entry comes back under another night
In Europe/London, with quiet hours from 11 PM to 7 AM. Ann is in No. 1 and Dev is in No. 3.

1. Dev logs Friday 5 June 2026, from 11 PM to 1 AM.
2. At 9 AM on Saturday, Ann opens /log. "Evening of" shows 5 June, which is right, so she leaves it. She enters 23:00 to 01:00, Unbearable and the note "Friday drums", and is called away before she saves.
3. At 8 AM on Sunday her tab is reloaded, as a phone does by itself. Her times, rating and note are all still there, and she presses Save entry.

**The right answer** is an entry for Friday 5 June, and a total of 2 h for that night, since that's the form that she filled in. If it can't come back whole, she should be told that its night has changed.

**What it did:** the form came back with "Evening of" changed to 6 June and everything else as she left it, with no notice. The entry was saved for Saturday night, and marked prompt. Friday's total stayed at 0 min. When Dev had also logged Saturday, that night got 2 h that only one household had heard.

It's the same if she closes the tab and opens /log again, except that the page then says "What you had typed here has been put back." Any wait that passes 6 PM changes the date, even five minutes. The save is refused only while those times on the new night are still to come. A form that stays open keeps its night.

That was seen in scenes, and in Chromium on the built server. There, 2 PM to 4 PM on 7 January was typed at 5:52 PM, reloaded just after 6 PM, and saved for 8 January.

### For the owner to decide
These follow the ticket, README.md or NOTES.md, but could mislead or hurt someone. Each was tried.

- **A diary that began partway through the earlier nights shows a large rise.** With the same 2 h every night since logging began on 29 May, 1 to 28 June is "50 h more". Nothing says that 25 of the 28 earlier nights had no entries, and a report keeps that for good.
- **A report doesn't say when its comparison no longer holds.** That June was kept, and then 4 to 28 May were logged late, at 3 h each. The summary now says "25 h less". The report still says "50 h more", and under it, "None of its nights has a different total or prompt minutes today."
- **A summary that ends tonight leans toward "less".** This is the open question in NOTES.md. With the same 2 h every night, the week up to tonight is "2 h less" at 3 PM. The summary that opens by default always ends tonight.
- **When the clocks go back, two households can confirm noise that they didn't hear together.** On 25 October, one timed 1:10 to 1:30 before the change, and another an hour later. That made 20 confirmed, prompt minutes. A timer that ran for 110 minutes, from 12:30 to the second 1:20, suggests a span of 50.
- **A former housemate can delete someone's evidence.** Once Ann had moved, Ben deleted an entry that she had left behind. That night went from 2 h to 0 min. She can no longer see those entries, and isn't told.

One smaller thing isn't written down anywhere: if Monday has no quiet hours, "Use Monday's hours every night" does nothing, and says nothing.

### What else was tried, with nothing found
- On the built server, 400 random summaries agreed with a separate model in their totals, comparisons and stated quiet hours. They covered 1 to 366 nights, 3,076 entries, four agreements and the changes of the clocks, and were asked for after a `kill -9`. Paging through two households' diaries left nothing out.
- A visitor, a newcomer and another household got nothing that isn't theirs, from calls or from pages that the server draws. A half-written note wasn't shown to the next person to sign in on that browser.
- Several reports kept at once, two coordinators demoting each other at once, lost and repeated requests, and a move or a change of quiet hours under an open form.
- Invitations that were repeated, expired, disabled or withdrawn. Odd names and titles, the longest note, old names of time zones, and the calendar's ends.
- With 20,000 entries in one night, the nights, that night and the summary each answered another household within 0.2 s.
- In Chromium: printing in dark mode, a screen 360 pixels wide, nine locales in several time zones, and bad addresses.
