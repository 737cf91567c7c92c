# Notes

## Open questions
None.

## Rules that always hold

### Who may do what
| | Field staff | Biologist | Admin |
|-|-|-|-|
| See bridges, reports, windows, survey options, plans, visits and jobs | yes | yes | yes |
| Report a look | yes | yes | yes |
| Withdraw an "empty" | their own | anyone's | their own |
| Correct a look's day | their own | anyone's | their own |
| Dismiss a sighting, move one that stands to another week, or restore anything | | yes | |
| Ask for a visit, schedule a job, import past looks, undo an import, merge bridges | | yes | |
| Save, cancel or schedule a plan | | yes | |
| Add a bridge, or edit or remove one that has no reports | | yes | yes |
| Edit a bridge that has reports | | yes | |
| See email addresses, invite and disable field staff | | yes | yes |
| Give roles | | | yes |

The biologist's role can be given to several people, so that one can cover for another. An admin isn't a biologist, but chooses who is, and so can give the role to a second address of their own.

People join by invitation only. Someone who isn't signed in sees nothing, since the reports say where animals roost.

### Reports
- Only the biologist can take a sighting off a bridge's calendar, or off one of its weeks, whether by a review, a correction, an undo or an edit of the bridge. She has to say why she dismisses or moves one.
- There's no limit on how much one person reports, since a limit could refuse a real sighting.
- A look is saved with the findings that the crew entered, and with the day that they entered, or else the day that they began it. It's never saved at a bridge that they had taken off it.
- As long as a device keeps an unsent look, its account is told of it there, and can read, send or discard it, whatever becomes of its bridge. No other account sees it.
- An import never leaves out a sighting that isn't already on record.
- A report is never deleted, and only changes by a review or a correction of its day. Every dismissal, withdrawal and restoration stays on it, with who made it and when.
- The day that a look was first sent with, and every correction since, stay on it for good. Everyone signed in sees both days, the reason, who made it and when.
- A corrected look counts on its new day, in place of the old. It's still one report, with the same sender, findings, note and reviews, and what was set aside stays so.
- A crew may not move a sighting that stands to another week, and is told to ask the biologist. They can correct its day or year within its week, or any look of theirs whose sightings have been dismissed.
- Nobody but its sender or the biologist corrects a look, and never to a day that hasn't come. Nobody corrects a look that a listed import added.
- A review's verdicts are just what it changed, for each animal. So a sighting only stops counting under a review that dismisses it.
- An undo changes only the looks that its own import added, and is saved whole or not at all. Its sightings stand unless the biologist ticks the box to dismiss them.
- Nobody reports in someone else's name, or for a day that hasn't come.

### Bridges
- Every edit of a bridge stays on its page for everyone, with the old and new values, who made it and when. A save that changes nothing isn't an edit.
- A merge is the only way that a bridge with reports leaves the list. It needs a reason, is shown in the history, and can't be undone.
- A merge loses nothing. The duplicate's reports, reviews, visits, jobs, plans, imports and history belong to the kept bridge, whose calendar is just what both bridges' reports make together.

### The calendar
- A week in which birds or bats were seen, in any year, stays occupied however often it's found empty. Only the biologist changes that, by dismissing every such sighting or correcting its day to another week.
- A week is empty only if it has been checked empty for birds and for bats. Any other week is unchecked.
- The years are pooled for each animal, so birds checked in one year and bats in another make a week empty.
- A dismissed sighting isn't a check. Nobody found the bridge empty that day, so the week is unchecked unless another look covers it.
- No look expires, neither a sighting nor an empty check.
- A window is consecutive empty weeks, and may run across the new year.
- Every window that fits the job is shown once, at its full length.
- Under "Worth one more visit", a visit is only suggested for an unchecked week, and the window that it promises needs no other visit. No week is suggested twice.
- "A longer window" is any that's longer than the empty weeks on either side of the unchecked one, even if it's still too short for the job. A week with no empty neighbor is only suggested for a one-week job.
- A visit is marked "Would fit the job" just if the job fits in the window that it promises, and not in the empty weeks on either side today.
- No job is scheduled, or offered by the form, with any of its days in a week that is occupied or unchecked.
- A job is shown as clear, or as under way, only while all of its weeks are empty. It stays listed through its last day.

### Survey options and plans
- An option keeps its promise. If its visits find the bridge empty, and nothing else changes, its job can be scheduled on its dates. None of its visits is spare, and no option needs fewer than the first.
- A plan is Ready, or becomes a job, only while all of its weeks are empty. Scheduling replaces it with one job, in one step.
- A plan's dates are fixed. It stays until it's cancelled or scheduled, and its bridge can't be removed until then.
- Visits has every week that a plan wants, once, and drops it only when nothing wants it.

## Other rules
- The year has 52 weeks, fixed by date, so that a day is in the same week every year. Week 1 is January 1 to 7. February 29 and December 31 each make their week eight days long.
- A look may cover only birds or only bats, when the crew couldn't check for the other.
- A look's day is in 1950 or later. The form suggests the device's date, however lately it woke. A look is begun by its first entry, and keeps that day.
- A correction needs a reason, as a review does. Its day has the limits of a new look's, and has to differ from the present one. A day can be corrected again, or back.
- A correction or a review is refused if its screen hadn't seen the report's latest review or correction.
- A look that hasn't been sent stays on the device, for that account, until it's sent or discarded, or is erased 182 days after its last change. Nothing sends it by itself.
- Above every screen is a reminder of the account's unsent looks, apart from those whose form is showing. It names each by what was entered for its bridge, or else by the bridge whose form it was begun on. It isn't printed.
- If an unsent look's bridge is removed, its form says so, and takes another. The reminder says so too if the look was begun on that bridge's form, but not if the bridge was picked.
- An unsent look from another day waits above a blank form, for "Continue here".
- Once its bridge is typed over or cleared, an unsent look comes back with the one that was then picked, or else with none. It can't be sent until it has one.
- No bridge is given a structure number that another has, ignoring case, all spacing, invisible characters and the kind of dash. So `B 1` and `b1` are the same, but `B-1` isn't. If an earlier release saved such a pair, each one's page warns of the other until they're merged or renumbered, and an edit of either is refused unless it changes the number to a free one.
- A search finds a bridge by any of those spellings of its number, and the report form offers that bridge first.
- A bridge isn't removed while it has a visit request.
- Before a merge, the biologist sees both names and numbers, and the kept bridge's weeks that would change. If any of that has changed by the time she confirms, she's asked again. A job's conflict doesn't stop a merge, and a visit that's wanted at both in one week is listed once.
- A merged duplicate's number is free. Its link, and an unsent look for it, lead to the kept bridge, also after further merges.
- A kept bridge can still be removed if neither entry had a report, and the duplicate's link then leads nowhere.
- A job lasts 1 to 52 whole weeks. It starts on the first day of one of the calendar's weeks, today or later, and no more than ten calendar years ahead. Jobs at one bridge may overlap.
- A sighting is always saved, even in a scheduled job's weeks, and no job stops a correction. The job shows a conflict until the biologist cancels it, or dismisses or moves the sighting. So does a job whose week is no longer checked. A job leaves the lists after its last day.
- A visit that's asked for by hand is wanted, year after year, until reports make its week empty or occupied, or the biologist cancels it. It's then shown as answered until the biologist clears it.
- An option is a dated run of the job's length, with no occupied week and at least one unchecked. It starts on a day that a job may start on, and lies within "Start from" and "Finish by", inclusive. Its visits are its unchecked weeks, soonest first. Each is due the next time that its week comes, counting this week, and has to be over before the job starts.
- Up to three options are shown. Each is the best that shares no week of the calendar with those above it, by the fewest visits and then the earliest start. If the job could already be scheduled within the dates, that's said first, with its earliest dates.
- The biologist can schedule those earliest dates right there, with a title, though a window's form only offers two years. They stay as they were when she opened the form, and are refused if they no longer fit.
- "Start from" is today unless it's changed, and a blank one counts as today. One in the past is allowed, though no job starts before today. A "Finish by" that's before it is refused. Windows and "Worth one more visit" ignore both dates, and plans.
- Saving a plan is refused unless it's still an option with the visits that the biologist saw, down to their dates and animals. It needn't still be among the best three. Plans may overlap each other, and jobs.
- A plan is the first of these that applies: Missed once its first day has passed, Blocked if a week is occupied, Ready if every week is empty, Late if an unchecked week can't be visited in time any more, and otherwise Surveying. Missed, Blocked and Late plans are flagged wherever conflicts are.
- For options and plans, today is the date in the office's time zone. Visits dates its weeks by the reader's device.
- A Surveying or Late plan wants a visit in each unchecked week that can still be visited in time, and other plans want none. Such a visit leaves Visits when it's answered. Cancelling a visit only cancels a request made by hand, and cancelling a plan leaves those alone.
- Cancelling or scheduling a plan that has already gone is refused, so that nobody takes a scheduled job for cancelled.
- Visits can be narrowed to any counties and routes, as they're spelled in the bridges' details. A bridge with no county or route only shows while that one isn't narrowed.
- The wheel marks the weeks of each job that's listed, whatever its year.
- Every key prints with its colors, even with background graphics off.
- Hiding imports in Sightings hides just what listed imports added, so those of an earlier release still show.
- An import is one file, and is refused if it has two Date, Birds, Bats or Note columns, or a cell with no heading.
- Each filled cell under a heading of Bridge or Structure number, in any case, has to be this bridge's number or name, both compared as numbers are. Otherwise the file is refused, naming the first row that isn't. A merged duplicate's number or name doesn't count. Any other column is ignored, and the preview names it.
- A refusal gives its row as a spreadsheet numbers it. A blank line is a row that imports nothing, and a quoted cell's line breaks add none.
- An import has up to 1,000 looks, with dates written as 2026-03-24, and is saved whole or not at all, in the biologist's name. A row with the same day and findings as a saved look is left out, unless it's a sighting with a different note. That's a new look, whose finding for the other animal counts too.
- An import compares its rows with a corrected look's present day. So a row that still has the old day comes in as a new look.
- A bridge's page lists each import that added looks, with who made it, when and how many. Those of an earlier release aren't listed, so their looks can be corrected.
- An undo needs a reason, and withdraws each of the import's "empty" findings that still counts. Each look that changes gets an ordinary review, and can be restored. It can be repeated while any of the import counts, but is refused if it would change nothing.
- The box starts unticked, and counts the sightings that still stand. A look that found both birds and bats is two.
- A row that an import left out as a repeat belongs to whatever first added it, so undoing that earlier import takes it away. Importing the later file again brings it back.
- A look that an undo has changed never keeps a like row out of a later import, even if it has been restored since.
