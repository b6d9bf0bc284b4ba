# Notes

## Open questions
The brief is silent on these. Each has the answer that the app goes by today.
- **Where does one night end and the next begin?** At noon. A night is named for the day of its evening, so 1 AM on Sunday is part of Saturday night. A disturbance that runs through noon is logged as two entries.
- **Do neighbors see which other households reported?** No. They see how many did, and the worst rating for each stretch. On a small street they may still guess.
- **Whose are a person's entries once they move?** The old household's. They still count for it, and their author can no longer read them.
- **Do new quiet hours change old totals?** Only from the first night that the coordinator gives them.
- **What about the two nights a year when the clocks change?** Times are as the clock showed them. The hour that's skipped never counts, and the hour that's repeated counts once, since an entry can't say which of the two it means.

## Rules that must always hold
Who may see and do what:
- A visitor can only join or sign in.
- Someone who has joined sees nothing of the street until a coordinator puts them in a household.
- A neighbor sees the bands, the quiet hours, the summary and their own household's diary.
- A coordinator also sees every household's diary, and everyone's email address.
- Only a coordinator can change the households, who lives in them, the quiet hours or the street's details.
- A written note is seen only by its household and by coordinators.
- People log only in their own name, and for the household that they live in.
- Nobody but its author can change an entry or its note, not even a coordinator.
- Nobody else can delete an entry while its author lives in that household. Once they've left, the household or a coordinator can.

What's counted:
- A household counts once in any minute, however many of its members report.
- A minute is confirmed only if at least two different households reported it.
- The total is exactly the confirmed minutes that fall in that night's quiet hours.
- Nobody logs for two households in one night, so moving doesn't let anyone confirm their own report.
- A disturbance that crosses midnight stays in one night.
- A household isn't removed while it has people or entries.

## Other rules
- An entry includes its first minute and not its last, so 11:00 to 11:30 and 11:30 to 12:00 don't overlap. Quiet hours are the same.
- An entry can't end in the future, by the street's clock. So nothing can be logged until a coordinator has set the street's time zone.
- Nights before the year 2000 are refused, since such a date is a slip of the keyboard.
- No two households have the same name, ignoring case.
- A summary covers at most 366 nights, and none after tonight. Its "households confirming" are those that reported a minute of its total. Its "longest without a break" is within one night, and is the earliest if several are as long.
- Each person has one timer, which only they can see or touch. What it times counts only once they finish the entry.
