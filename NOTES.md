# Notes

## Open questions
- **Should the form offer "from the start" while the last tenants are still listed?** It does, since their entries aren't left behind until they've been moved out. So a coordinator who adds a new tenant first, and accepts what's offered, lets them read the last tenants' notes until the first night is changed. The form says that they'll read all the notes. The alternative is to offer tonight for any household that has entries.

## Rules that must always hold
Who may see and do what:
- A visitor can only join or sign in.
- Someone who has joined sees nothing of the street until a coordinator puts them in a household.
- A neighbor sees the bands, the quiet hours and the summary for every night. They see their own household's diary from their own first night on, and to them an earlier entry is like another household's.
- A coordinator also sees every household's diary, and everyone's email address.
- Only a coordinator can change the households, who lives in them and since when, the quiet hours or the street's details.
- A written note is seen only by coordinators, and by those in its household whose first night is no later than its night.
- People log only in their own name, for the household that they live in now, and on a night since they moved in.
- Nobody but its author can change an entry or its note, not even a coordinator, except that a move changes their household.
- A move loses no entry or note, and changes nothing but the household of that person's entries from that first night on.
- Nobody else can delete an entry until it's *left behind*, which is when its author no longer lives in its household, or it's from before their first night there. It then still counts, nobody can edit it, and anyone who can read it can delete it.

What's counted:
- A household counts once in any minute, however many of its members report.
- A minute is confirmed only if at least two different households reported it.
- The total is exactly the confirmed minutes that fall in that night's quiet hours.
- Nobody ever has entries for two households in one night, so moving doesn't let anyone confirm their own report.
- A disturbance that crosses midnight stays in one night.
- A household isn't removed while it has people or entries.

## Other rules
- A night runs from noon to noon, and is named for the day of its evening, so 1 AM on Sunday is part of Saturday night. A disturbance that runs through noon is logged as two entries.
- Times are as the street's clock showed them. The hour that's skipped when it goes forward never counts, though an entry's own length and lane include it. An entry that's wholly within it is refused, with the reason. One that's already saved stays, and is among the night's "households reporting".
- Neighbors see how many households reported, and the worst rating for each stretch, but not which households. On a small street they may still guess.
- Quiet hours that are added change totals only from their first night. Editing or removing saved ones changes all the nights that they covered, and no record is kept of what they were.
- An entry includes its first minute and not its last, so 11:00 to 11:30 and 11:30 to 12:00 don't overlap. Quiet hours are the same.
- An entry can't end in the future, by the street's clock. So nothing can be logged until a coordinator has set the street's time zone.
- Nights before the year 2000 are refused, since such a date is a slip of the keyboard.
- A coordinator who puts someone in a household gives their *first night* there: a date from 2000 up to tonight, or "from the start". Until noon, tonight is the night that began the day before. Changing a first night is a move to the same household.
- The form offers tonight. For someone's first household it offers "from the start", unless that household has entries that were left behind. For the household that they're in, it shows the night that's saved.
- In a move, the person's entries for their first night and later go with them, with their notes, wherever they were logged. Bands and totals follow. Earlier entries stay where they are.
- If any entries would change household, the form first says how many, and that totals and who reads the notes may change. The move is refused if that isn't the number that it would take.
- Moving someone out to no household takes no date, and moves no entries.
- Someone who tries to log a night before their first is told which that is.
- In data from before there were first nights, everyone has lived in their present household from the start. An entry that a move had left behind stays until its author is next moved, and they can't log its night for another household. Someone who had been moved out by then, and has no entries, is taken never to have had a household.
- No two households have the same name, ignoring case.
- A summary covers at most 366 nights, and none after tonight. Its "households confirming" are those that reported a minute of its total. Its "longest without a break" is within one night, and is the earliest if several are as long. The clocks going forward isn't a break.
- Each person has one timer, which only they can see or touch. What it times counts only once they finish the entry. A press or a form that was meant for an earlier timer is refused.
- Disabling an account leaves that person in their household, and their entries still count.
