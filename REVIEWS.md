# Reviews

## 2027-01-09, of 7cc048c

### What was tried
- **The page, in scenes.** Windows, options and the dates that need no survey agreed with a separate model for 42 jobs on 14 random calendars. Also tried: odd dates and addresses, 260 counties, printing Visits, Back and reload with a dialog open, a correction or a plan that changes under its form, a look that's edited after a lost reply, two unsent looks at once, and 150 random steps.
- **Sheets,** with stray quotes, other line endings, odd headings, a cut-off row and an impossible date.
- **The built server,** with 3,000 bridges, 600,000 looks, and a plan and a job at each. No list took over 0.4 s, before or after a kill and a restart. Also tried: a stranger, forged years, odd text, and twelve corrections at once, of which one was saved.

Two bugs were found, and both lose a look that hasn't been sent.

### Bugs
**1. An unsent look can't be reached once its bridge is removed.**
- *Input.* Mill Creek has no reports. Ann opens "Report a look" from its page, and enters birds empty, bats occupied and the note "Pier 2 colony". Her send fails for lack of signal, and she closes the tab. An admin removes Mill Creek, as the office would with a spare entry that has no reports. Ann opens the form's address again.
- *Right answer.* She can still read her look, and send it to another bridge or discard it. NOTES.md says that it "stays on the device, for that account, until it's sent or discarded", and it does come back if the bridge is merged instead.
- *What it did.* The page says only "That bridge isn't on the list." Neither Bridges nor Report mentions the look, and nor does the form of a new entry with the same name and number. If her tab was still open, a notice quotes the note until she reloads, but not the day or the bat sighting.

**2. An unsent look is erased after about six months, without a word.**
- *Input.* On 2027-01-09, Ann enters birds empty and bats occupied on Mill Creek's form, and closes the tab without sending it. She next opens that form, in the same browser, on 2027-08-09.
- *Right answer.* The look is offered with "Continue here", by the same line of NOTES.md. It is on 2027-05-09.
- *What it did.* The form is blank, with no notice. Neither the list of bridges nor the bridge's page reminds her of an unsent look, and a crew may well go that long between looks at one bridge.

### For the owner to decide
README.md or NOTES.md names each of these, so they aren't counted as bugs. Each was tried, and the first five can leave a week open for work when it shouldn't be.

1. **A crew can't put a sighting on its true day, and nobody is told.** Ann reports bats on 2026-10-12, and corrects that to 2026-10-02. It's refused, with "Ask her to correct it", and a job for Oct 1 – Oct 7, 2027 stays Clear. The ticket lets a sender correct their look. This is the open question in NOTES.md. Until it's settled, she can report the bats again on the right day, but the form doesn't suggest that.
2. **An import brings back a day that was corrected.** Download the reports, correct an empty look from 2026-10-12 to 2026-10-02, and import that file. Oct 8 – Oct 14 is empty again, though nobody looked then, and the preview doesn't mention the correction.
3. **A sighting that an import left out as a repeat shares the fate of the look that it matched.** Take a week that was found empty on 2025-06-04, and a sheet with bats on 2026-06-04 and no note. The week ends up empty in each of these cases:
   - A crew's like sighting is saved first, and the biologist later corrects that one to another week.
   - An earlier import had the same row, and is undone with the box ticked.
   - A like sighting had already been dismissed.
4. **Another bridge's rows are imported if the column has another heading.** With `Bridge no.` and `B-77`, a row made Jan 1 – Jan 7 empty at B-1, after only the warning about ignored columns. `Structure  number` with two spaces, and `Bridge` with a no-break space after it, are ignored in the same way, though they look like the headings that are checked.
5. **An admin can invite a second address of their own as a biologist,** and so dismiss sightings.
6. **Reports and corrections have no limit.** One bridge refused a further import at 54,000 looks with the longest notes, though its reports still loaded. A look with 1,500 corrections could still be dismissed. Nobody is likely to get there without a script.

## 2027-01-09, of 4ae700f

The code hasn't changed since the review above, so this one looked elsewhere, mostly with the built server and a real Chromium.

### What was tried
- **A crew's phone,** with no signal, after sleeping, in other languages and time zones, with a bridge that's renamed under the form, and with a second person signing in.
- **The other screens.** Printing a bridge, the table of reports, 16 oddly spelled counties, a lost reply to a job or a plan, and an open screen through a 75 s outage. With 10,000 looks at one bridge, and a job and a visit at each of 3,000 others, no screen took much over a second, and scrolling reached every visit.
- **Sheets.** A download with 35 odd notes was imported again, and added nothing. The largest import and its undo worked with four-byte and control characters.
- **Accounts and races.** Withdrawn, disabled and repeated invitations, two admins demoting each other at once, and two opposite merges racing a removal and a sighting.
- **Saved data.** What the builds of 07dd579 and 36bb7e9 saved still opens. The server refused to start on a log that was cut in half, on a folder that was in use, or with a misspelled TZ.

Three bugs were found. The first two can put a sighting in the wrong place, though the wrong value is in its field for a crew that checks.

### Bugs
**1. Just after a device wakes, the report form suggests the day that it went to sleep.**
- *Input.* Mill Creek has a clear job for Jan 8 – Jan 14, 2028. Ann's phone goes to sleep on 2027-01-07 with its page open, and wakes on 2027-01-09. Five seconds later she presses "Report a look", chooses birds empty and bats occupied, and sends it. Sleep was simulated by moving the clock on while no timer ran, both in Chromium and with `move_clock` in a scene.
- *Right answer.* The look is of 2027-01-09, since NOTES.md says that "the form suggests today", and she hadn't begun it earlier. The job shows a conflict.
- *What it did.* The form had 2027-01-07, and saved that. The job stayed Clear, and her correction to the true day was refused, since it moves a sighting. An empty look likewise opened a week in which nobody had looked. In the scene, the day was wrong if she began 30 s after waking, even if she sent it five minutes later, and right if she began after 70 s.

**2. An unsent look comes back under a bridge that the crew had replaced.**
- *Input.* The list has 40 bridges that sort before Otter Run. Ann has Mill Creek's report form open, and loses her signal. She types "Otter Run" over the bridge, which offers no choices, and enters birds empty, bats occupied and the note "Pier 2". Sending says "Choose a bridge from the list." She closes the tab, opens that address again once she has a signal, and sends what it brings back.
- *Right answer.* The look comes back with "Otter Run", or asks her to choose its bridge. NOTES.md says that an unsent look stays on the device, and she had taken Mill Creek off this one.
- *What it did.* Under "You typed this earlier", the form had her findings and note with "Mill Creek · B-1", and nothing of Otter Run. The bats were saved at Mill Creek, and Otter Run has no report. A reload also puts Mill Creek back. If she begins at Report instead, the bridge comes back blank, so the name that she typed is just lost.

**3. A printed wheel's key has no colors.** This one is small.
- *Input.* Print a bridge that has occupied and empty weeks and a job. This was seen in Chromium's PDF, with background graphics off, as they are by default.
- *Right answer.* The key says which color is which, as it does on the screen, since the bridge's menu offers Print.
- *What it did.* The wheel is in color, but there's only a blank beside "Occupied", "Empty", "Scheduled job" and the heading for windows.

### For the owner to decide
README.md or NOTES.md names these gaps too, and the review above doesn't list them. Each was tried, and can leave a week open for work.

1. **The app's own download can be imported into the wrong bridge.** It has no Bridge or Structure number column, so all 35 rows of `B-1 reports.csv` went into B-9. The only warning was the one about ignored columns, which the right bridge gets too.
2. **A sheet that goes by name fits every bridge with that name.** With two called Mill Creek, a row for "Mill Creek" went into B-9 with no warning. The import's dialog shows the bridge's name, and not its number.
3. **Jobs doesn't warn of a bridge that an earlier release listed twice.** With a job at `F 1` and bats in its week at `F1`, Jobs says Clear. The warning is only on the bridges' own pages.
