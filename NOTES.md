# Notes

## Open questions
None.

## Rules that always hold

### People
| | Field staff | Biologist | Admin |
|-|-|-|-|
| See bridges, reports, windows, survey options, plans, visits and jobs | yes | yes | yes |
| Report a look | yes | yes | yes |
| Withdraw an "empty", or correct a look's day | their own | anyone's | their own |
| Dismiss a sighting, move one that stands to another week, or restore anything | | yes | |
| Import past looks, undo an import, or merge bridges | | yes | |
| Ask for a visit, or save, cancel or schedule a plan or a job | | yes | |
| Add a bridge, or edit or remove one that has no reports | | yes | yes |
| Edit a bridge that has reports | | yes | |
| See email addresses, set someone else's name, and invite or disable field staff | | yes | yes |
| Give roles | | | yes |

Several people can be biologists, so that one can cover for another. People join by invitation only. Someone who isn't signed in sees nothing, since the reports say where animals roost.

### Reports
- Only the biologist can take a sighting off a bridge's calendar, or off one of its weeks, whether by a review, a correction, an undo or an edit of the bridge. She has to say why. A crew that tries to move one is told to ask her, but can correct its day or year within its week, or move it once it's dismissed.
- A sighting is never refused for a job's sake or by a limit on reports, and an import never leaves out one that isn't already on record.
- Nobody reports in someone else's name, and no look is sent or corrected to a day that hasn't come.
- A report is never deleted, and only changes by a review or a correction. Each of those stays on it for everyone to see, with its reason, who made it and when.
- A review's verdicts are just what it changed, for each animal. A correction changes only the day, on which the look then counts, and keeps the old day beside it. Nobody corrects a look that a listed import added.
- An import or an undo is saved whole or not at all. An undo changes only its own import's looks, and their sightings stand unless the biologist ticks the box to dismiss them.

### Unsent looks
- A look is saved with the findings that the crew entered, and with the day that they entered, or else the device's date at their first entry. It's never saved at a bridge that they had taken off it.
- As long as a device keeps an unsent look, its account is told of it there, and can read, send or discard it, whatever becomes of its bridge. No other account sees it.

### Bridges
- Every edit of a bridge stays on its page for everyone, with the old and new values, who made it and when. A save that changes nothing isn't an edit.
- No bridge is given a structure number that another has.
- A bridge isn't removed while it has a report, a plan or a visit request.

### Merges
- A merge is the only way that a bridge with reports leaves the list. It needs a reason, is shown in the history, and can't be undone.
- A merge loses nothing. The duplicate's reports, visits, jobs, plans, imports and history belong to the kept bridge, whose calendar is just what both bridges' reports make together.

### The calendar
- A week in which birds or bats were seen, in any year, stays occupied while any of those sightings stands, however often it's found empty.
- Any other week is empty only if it has been found empty for birds and for bats, in the same year or in different ones, and is otherwise unchecked. A dismissed sighting isn't a check, and no look expires.
- A window is consecutive empty weeks, and may run across the new year. Every one that fits the job is shown once, at its full length.
- "Worth one more visit" only suggests an unchecked week, and only once. The window that it promises needs no other visit. It's marked "Would fit the job" just if the job fits in that window, and not in the empty weeks on either side today.

### Visits, jobs and plans
- No job is scheduled, or offered by the form, with any of its days in a week that is occupied or unchecked. It's shown as clear, or as under way, only while all of its weeks are empty, and otherwise as a conflict. It's listed through its last day, and no longer.
- An option keeps its promise. If its visits find the bridge empty, and nothing else changes, its job can be scheduled on its dates. None of its visits is spare, and no option needs fewer than the first.
- A plan is never edited, and stays until it's cancelled or scheduled. It's Ready, or becomes a job, only while all of its weeks are empty, and is replaced by that one job in one step.
- Visits has every week that a plan or a request wants, once, and drops it only when nothing wants it.

## Other rules

### Looks
- The year has 52 weeks, fixed by date. Week 1 is January 1 to 7, and February 29 and December 31 each make their week eight days long.
- A look may cover only birds or only bats. Its day is in 1950 or later.
- A correction's day has the same limits, and has to differ from the present one. A day can be corrected again, or back, whatever jobs that affects.
- A correction or a review is refused if its screen hadn't seen the report's latest one.
- A blank report form suggests the device's date, however lately it woke. An unsent look from another day waits above it, for "Continue here".
- Above every screen, but not in print, is a reminder of the unsent looks whose form isn't showing. It names each by what was entered for its bridge, or else by the bridge whose form it was begun on, and says so if that one has gone.
- An unsent look whose bridge was typed over or cleared comes back with the one that was then picked, or else with none. If its bridge is removed, its form says so. Either way, it can't be sent until it has another.

### Bridges and merges
- Structure numbers are compared without their case, spacing, invisible characters or kind of dash. So `B 1` and `b1` are the same, but `B-1` isn't. A search finds a bridge by any such spelling, and the report form offers that one first.
- If an earlier release gave two bridges one number, an edit of either is refused unless it changes the number to a free one.
- Before a merge, the biologist sees both names and numbers, and the kept bridge's weeks that would change. If any of that has changed by the time she confirms, she's asked again. A job's conflict doesn't stop a merge.
- A merged duplicate's number is free. Its link, and an unsent look for it, lead to the kept bridge, also after further merges, for as long as that one is listed.

### Windows, jobs and visits
- "A longer window" is any that's longer than the empty weeks on either side of the unchecked one, even if it's still too short for the job. A week with no empty neighbor is only suggested for a one-week job.
- A job lasts 1 to 52 whole weeks. It starts on the first day of one of the calendar's weeks, today or later, and no more than ten calendar years ahead. A window's form offers the next two years. Jobs and plans may overlap.
- The wheel marks the weeks of each listed job, whatever its year. Every key prints with its colors, even with background graphics off.
- A visit that's asked for by hand is wanted, year after year, until reports make its week empty or occupied, or the biologist cancels it. Once it's answered, it's shown so until she clears it.
- Visits can be narrowed to any counties and routes, as they're spelled in the bridges' details. A bridge with no county or route only shows while that one isn't narrowed.

### Survey options and plans
- An option is a dated run of the job's length, with no occupied week and at least one unchecked. It starts on a day that a job may start on, and lies within "Start from" and "Finish by", inclusive. Its visits are its unchecked weeks, soonest first. Each is due the next time that its week comes, counting this week, and has to be over before the job starts.
- Up to three options are shown. Each is the best that shares no week of the calendar with those above it, by the fewest visits and then the earliest start.
- If the job could already be scheduled within the dates, that's said first, with its earliest dates, which the biologist can schedule there. They stay as they were when she opened the form, and are refused if they no longer fit.
- "Start from" and "Finish by" apply only to the survey options. "Start from" is today unless it's changed, also if it's blank, and may be in the past. A "Finish by" that's before it is refused.
- Saving a plan is refused unless it's still an option with the visits that the biologist saw, down to their dates and animals. It needn't still be among the best three. Cancelling or scheduling one that has already gone is refused.
- A plan is the first of these that applies: Missed once its first day has passed, Blocked if a week is occupied, Ready if every week is empty, Late if an unchecked week can't be visited in time any more, and otherwise Surveying. Missed, Blocked and Late plans are flagged wherever conflicts are.
- A Surveying or Late plan wants a visit in each unchecked week that can still be visited in time, until that's answered, and other plans want none. Cancelling a visit only cancels a request made by hand, and cancelling a plan leaves those alone.
- For options and plans, today is the date in the office's time zone. Visits dates its weeks by the reader's device.

### Imports
- An import's dates are written as 2026-03-24, and its looks are saved in the biologist's name. It's refused if it has two Date, Birds, Bats or Note columns, or a cell with no heading.
- Each filled cell under Bridge or Structure number, in any case, has to be this bridge's own number or name, compared as numbers are, and not a merged duplicate's. Otherwise the file is refused, naming the first such row. Any other column is ignored, and the preview names it.
- A refusal gives its row as a spreadsheet numbers it. A blank line is a row that imports nothing, and a quoted cell's line breaks add none.
- A row with the same day and findings as a saved look is left out, unless it's a sighting with a different note, or an undo has ever changed that look. A row that comes in counts for both animals.
- A bridge's page lists each import that added looks, with who made it, when and how many, and Sightings can hide what those added. An earlier release's imports aren't listed, so their looks are treated as any other.
- An undo needs a reason, and withdraws each of the import's "empty" findings that still counts. Each look that changes gets an ordinary review, and can be restored. It can be repeated, but is refused if it would change nothing.
- An undo's box starts unticked, and counts the sightings that still stand. A look that found both birds and bats is two.
