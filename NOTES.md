# Notes

## Open questions
None.

## Rules that must always hold
Who may see and do what:
- A visitor can only join or sign in.
- Someone who has joined sees nothing of the street until a coordinator puts them in a household.
- A neighbor sees the bands, the quiet hours and the summary for every night, and every report. They see their own household's diary from their own first night on, and to them an earlier entry is like another household's.
- A coordinator also sees every household's diary, and everyone's email address.
- Only a coordinator can change the households, who lives in them and since when, the quiet hours or the street's details.
- A written note is seen only by coordinators, and by those in its household whose first night is no later than its night.
- Only those who can read an entry see when it was first saved, and whether it's late.
- People log only in their own name, for the household that they live in now, and on a night since they moved in. Until their first night begins, they can neither log nor start a timer.
- Nobody but its author can change an entry or its note, not even a coordinator, except that a move changes their household.
- A move loses no entry or note, and changes nothing but the household of that person's entries from that first night on.
- Nobody else can delete an entry until it's *left behind*, which is when its author no longer lives in its household, or it's from before their first night there. It then still counts, nobody can edit it, and anyone who can read it can delete it.

What's counted:
- A household counts once in any minute, however many of its members report.
- A minute is confirmed only if at least two different households reported it.
- The total is exactly the confirmed minutes that fall in that night's quiet hours.
- Nobody ever has entries for two households in one night, so moving doesn't let anyone confirm their own report.
- A disturbance that crosses midnight stays in one night.
- An entry is saved for the night that its form showed, and that night never changes by itself once someone has begun filling it in.
- A household isn't removed while it has people or entries.
- A minute is prompt only if it's in the total, and two different households each have an entry for which that very minute was logged or timed before the next night ended.
- Moves and a change of time zone change no entry's mark, and nothing changes when it was first saved.

The comparison with earlier nights:
- Everyone who can see a summary sees its comparison.
- On the summary screen, the earlier total and nights disturbed are exactly those that asking for the earlier dates gives.
- The two periods have the same number of each weekday, and share no night.
- The comparison changes none of the summary's own figures.

Reports:
- Only a coordinator keeps or withdraws one. They're numbered from 1, with no gaps.
- A report has the dates that were in the fields when it was kept.
- Once kept, a report never changes, except to be marked withdrawn, which is for good. It's never deleted.
- Apart from the title that a coordinator types, a report shows no person, household or note.

## Other rules
- A night runs from noon to noon, and is named for the day of its evening, so 1 AM on Sunday is part of Saturday night. A disturbance that runs through noon is logged as two entries.
- Times are as the street's clock showed them. The hour that's skipped when it goes forward never counts, though an entry's own length and lane include it. An entry that's wholly within it is refused, with the reason. One that's already saved stays, and is among the night's "households reporting".
- Neighbors see how many households reported, and the worst rating for each stretch, but not which households. On a small street they may still guess, and the prompt minutes may let them guess that someone's entry is late.
- Quiet hours that are added change totals only from their first night. Editing or removing saved ones changes all the nights that they covered, and no record is kept of what they were.
- An entry includes its first minute and not its last, so 11:00 to 11:30 and 11:30 to 12:00 don't overlap. Quiet hours are the same.
- An entry can't end in the future, by the street's clock. So nothing can be logged until a coordinator has set the street's time zone.
- Nights before the year 2000 are refused, since such a date is a slip of the keyboard.
- A coordinator who puts someone in a household gives their *first night* there: a date from 2000 up to today's on the street's calendar, or "from the start". Changing a first night is a move to the same household.
- The form offers today's date. For someone's first household it offers "from the start", if that household has no entries at all. For the household that they're in, it shows the night that's saved.
- Someone whose first night is today sees the street at once. Until noon, every screen says when they can log and start a timer, as does the refusal if they try. A timer that they had started before the move can still be stopped or discarded.
- In a move, the person's entries for their first night and later go with them, with their notes, wherever they were logged. Bands and totals follow. Earlier entries stay where they are.
- If any entries would change household, the form first says how many, and that totals and who reads the notes may change. The move is refused if that isn't the number that it would take.
- Moving someone out to no household takes no date, and moves no entries.
- Someone who tries to log a night before their first is told which that is. The log form never suggests one. If it's opened from such a night's screen, it starts at their first night, and says so.
- The log form suggests last night until 6 PM, and afresh each time until it's touched. From then on it comes back whole on that device, with its night, after a reload, a link or a closed tab. That lasts until it's saved, canceled or discarded, their session ends, or six months pass without its being opened. A form that was opened from a night's screen comes back only from that screen. A second tab starts afresh, and offers to continue the first's.
- If a change of time zone gives a timer another night, what was typed to finish it is quoted after a reload, and isn't put back.
- In data from before there were first nights, everyone has lived in their present household from the start. An entry that a move had left behind stays until its author is next moved, and they can't log its night for another household. Someone who had been moved out by then, and has no entries, is taken never to have had a household.
- The diary lists 30 entries to a page. If a page of older ones is empty, it says "There are no older entries.", and still offers the latest.
- No two households have the same name, ignoring case.
- A summary covers at most 366 nights, and none after tonight. Until noon, that's the night that began the day before. Its "households confirming" are those that reported a minute of its total. Its "longest without a break" is within one night, and is the earliest if several are as long. The clocks going forward isn't a break.
- An entry is marked *prompt* if it's saved before the next night ends, by the street's clock, and otherwise *late*. For Friday night that's before noon on Sunday. Late entries count in bands and totals like any others.
- An entry that's finished from a timer is also prompt if the timer was stopped in the night that it started, and the entry is for that night and within the minutes timed. Those run from the minute that the street's clock showed at the start to the one that it showed at the stop.
- A correction that keeps the night and adds no minute keeps the entry's mark. Any other is judged afresh by when it's saved, even if the entry was timed. One that would make a prompt entry late is refused unless the form has warned of that.
- When an entry was first saved is kept as the street's clock showed it then.
- Entries from before there were marks have no mark or time, and are neither prompt nor late. A summary says so if any of its nights has one, whether or not it's in the total. A correction that's judged afresh gives such an entry a mark, but no time.
- *Prompt minutes* are those that would be totalled if only prompt entries existed. They're beside the total on the summary, for each of its nights and on a night's own screen, and are the spreadsheet's last column.
- A summary states the quiet hours of its own nights in words, with dates if they changed along the way.
- A summary's *earlier nights* are its own, moved back by the fewest whole weeks that leave no night in both. Under its headline, on screen and on paper, it gives their dates, their total, how many were disturbed, and by how long its own total is more or less, or that it's the same. There's no percentage, prompt minutes aren't compared, and none of this is in the spreadsheet.
- Each earlier night is counted by its own quiet hours. The comparison says that the quiet hours weren't the same if any night's differ from those of the night that it's paired with, or only one of the two has any. That goes by the times on the clock, so neither a change of the clocks nor a new agreement with the same hours counts.
- The diary *begins* on the earliest night for which anybody has an entry. If a comparison has figures, and some of its earlier nights are before that, it adds that nothing was logged before that date, and how many of the earlier nights that leaves without a record. That's on screen and on paper, and changes no figure.
- If nobody has an entry for any of the earlier nights, the comparison gives their dates, and says only that nothing was logged. Any entry is enough for a comparison, even one that adds nothing to the total.
- A summary has no comparison if its earlier nights would begin before the calendar does, in the year 0.
- A report has a title of up to 80 characters that isn't blank, all that the summary showed, and the date on the street's calendar when it was kept. It's refused if its last night hasn't ended, or if anything in the summary has changed since it was shown, including a name, the quiet hours or the comparison.
- While either date field differs from the summary that's shown, or is blank, "Keep as a report" keeps nothing, and says to press Show first. What was typed stays, and the title also outlasts Show.
- A report keeps its comparison as it was shown. One that was kept before there were comparisons has none, and no sentence about them in "How this was counted". One that was kept before they said when the diary began doesn't say so.
- A withdrawn report's spreadsheet keeps its contents, and its file name ends in "-withdrawn.csv".
- Under a report, on screen only, is each night between its dates whose total or prompt minutes differ today. Its earlier nights aren't listed. Its nights stay open to logging and correcting.
- Each person has one timer, which only they can see or touch. What it times counts only once they finish the entry. A press or a form that was meant for an earlier timer is refused.
- Disabling an account leaves that person in their household, and their entries still count.
