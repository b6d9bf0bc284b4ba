# Notes

## Open questions
None.

## Rules that must always hold
Who may see and do what:
- A visitor can only join or sign in. Someone who has joined sees nothing of the street until a coordinator puts them in a household.
- A neighbor sees every night's band and quiet hours, every summary with its comparison, and every report. None of those shows a person, a household or a note, apart from the title that a coordinator types.
- An entry, with its note, its mark and when it was first saved, is read only by coordinators, and by those in its household whose first night is no later than its night. To anyone else it's like another household's.
- Only a coordinator sees everyone's email address, or changes the households, who lives in them and since when, the quiet hours or the street's details.
- People log only in their own name, for the household that they live in now, and on a night since they moved in. Until their first night begins, they can neither log nor start a timer.
- Only its author changes or deletes an entry or its note, until it's *left behind*. That's when its author no longer lives in its household, or it's from before their first night there. It then still counts, nobody can edit it, and anyone who can read it can delete it.
- A move changes the household of that person's entries and notes from their first night on, wherever they were logged. It loses none, and changes nothing else about any entry.
- A household isn't removed while it has people or entries.

What's counted:
- A night's total is exactly the minutes in its quiet hours that at least two different households reported. A household counts once in any minute.
- Nobody ever has entries for two households in one night, so moving doesn't let anyone confirm their own report.
- An entry stays in one night, even across midnight. That's the night that its form showed, which never changes by itself once someone has begun filling it in.
- *Prompt minutes* are those that would be totalled if only prompt entries existed. Every minute of a prompt entry was logged or timed before the next night ended.
- Neither a move nor a change of time zone changes an entry's mark, and nothing changes when it was first saved.
- A summary and its earlier nights have the same number of each weekday, and share no night. The earlier total and nights disturbed are exactly those that asking for the earlier dates gives, and are no part of the summary's own figures.

Reports:
- Only a coordinator keeps or withdraws one. They're numbered from 1, with no gaps.
- A report has the dates that were in the fields when it was kept. It's never deleted and never changes, except to be marked withdrawn, which is for good.

## Other rules
Nights and times:
- A night runs from noon to noon, and is named for the day of its evening, so 1 AM on Sunday is part of Saturday night. A disturbance that runs through noon is logged as two entries.
- An entry includes its first minute and not its last, so 11:00 to 11:30 and 11:30 to 12:00 don't overlap. Quiet hours are the same.
- Times are as the street's clock showed them, so nothing can be logged until a coordinator has set the time zone. An entry can't end in the future, and nights before the year 2000 are refused as slips of the keyboard.
- The hour that's skipped when the clocks go forward never counts, though an entry's own length and lane include it. An entry that's wholly within it is refused, with the reason. One that's already saved stays, and is among the night's "households reporting".
- Neighbors see how many households reported, and the worst rating for each stretch. On a small street they may guess which, and the prompt minutes may let them guess that someone's entry is late.
- Quiet hours that are added change totals only from their first night. Editing or removing saved ones changes all the nights that they covered, and no record is kept of what they were.

Households and moves:
- No two households have the same name, ignoring case. Disabling an account leaves that person in their household, and their entries still count.
- A first night is a date from 2000 up to today's on the street's calendar, or "from the start", and changing it is a move to the same household. The form offers today, or "from the start" if it's someone's first household and that has no entries. For the household that they're in, it shows the night that's saved. Moving someone out takes no date, and moves no entries.
- If any entries would change household, the form first says how many, and that totals and who reads the notes may change. The move is refused if that isn't the number that it would take.
- Someone whose first night is today sees the street at once, and can stop or discard a timer from before the move. Until noon, every screen and refusal says when they can log. A refusal of an earlier night names their first. The log form never suggests an earlier one, and if it's opened from such a night's screen, it starts at their first and says so.

Logging:
- The log form suggests last night until 6 PM, and afresh each time until it's touched. From then on it comes back whole on that device, with its night, after a reload, a link or a closed tab. That lasts until it's saved, canceled or discarded, their session ends, or six months pass without its being opened. A form that was opened from a night's screen comes back only from that screen. A second tab starts afresh, and offers to continue the first's.
- Each person has one timer, which only they can see or touch. What it times counts only once they finish the entry. A press or a form that was meant for an earlier timer is refused. If a change of time zone gives it another night, what was typed to finish it is quoted after a reload, and isn't put back.
- An entry is marked *prompt* if it's saved before the next night ends, which for Friday night is noon on Sunday. So is one that's finished from a timer which was started and stopped in its night, if it's within the minutes that the street's clock showed at those two presses. Any other is *late*, and still counts. The time when it was first saved is as the street's clock showed it.
- A correction that keeps the night and adds no minute keeps the entry's mark. Any other is judged afresh by when it's saved, even if the entry was timed. One that would make a prompt entry late is refused unless the form has warned of that.
- The diary lists 30 entries to a page. If a page of older ones is empty, it says "There are no older entries.", and still offers the latest.

Summaries:
- A summary covers at most 366 nights, and none after tonight, which until noon is the night that began the day before. By default it has the last four weeks. It states the quiet hours of its own nights in words, with dates if they changed along the way.
- Its "households confirming" are those that reported a minute of its total. Its "longest without a break" is within one night, and is the earliest if several are as long. The clocks going forward isn't a break.
- Prompt minutes are beside the total on a summary, for each of its nights and on a night's own screen, and are the spreadsheet's last column.
- Its *earlier nights* are its own, moved back by the fewest whole weeks that leave no night in both, and each is counted by its own quiet hours. Under the headline, on screen and on paper, the comparison gives their dates, their total, how many were disturbed, and by how long the summary's total is more or less, or that it's the same. If nobody has any entry for them, it gives their dates and says only that nothing was logged. There's none if they would begin before the calendar does, in the year 0.
- A comparison that has figures says that the quiet hours weren't the same if any night's differ, by the times on the clock, from those of the night that it's paired with, or only one of the two has any. If some earlier nights are before the first for which anybody has an entry, it gives that date, and how many nights that leaves without a record.

Reports:
- A report has a title of up to 80 characters that isn't blank, all that the summary showed, and the date on the street's calendar when it was kept. It's refused if its last night hasn't ended, or if anything in the summary has changed since it was shown, including a name, the quiet hours or the comparison.
- While either date field differs from the summary that's shown, or is blank, "Keep as a report" keeps nothing, and says to press Show first. What was typed stays, and the title also outlasts Show.
- Under a report, on screen only, is each night between its dates whose total or prompt minutes differ today. A withdrawn report's spreadsheet has a file name that ends in "-withdrawn.csv".

Data from earlier releases:
- From before there were first nights, everyone has lived in their present household from the start. An entry that a move had left behind stays until its author is next moved, and they can't log its night for another household. Someone who had been moved out by then, and has no entries, is taken never to have had a household.
- Entries from before there were marks have no mark or time, and are neither prompt nor late. A summary says so if any of its nights has one, whether or not it's in the total. A correction that's judged afresh gives such an entry a mark, but no time.
- A report from before there were comparisons has none, and no sentence about them in "How this was counted". One from before they said when the diary began doesn't say so.
