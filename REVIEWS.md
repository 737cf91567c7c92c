# Reviews

## 2027-01-09, of 7cc048c

### What was tried
- **The page, in scenes.** Windows, options and the dates that need no survey agreed with a separate model for 42 jobs on 14 random calendars. Also tried: odd dates and addresses, 260 counties, printing Visits, Back and reload with a dialog open, a correction or a plan that changes under its form, a look that's edited after a lost reply, two unsent looks at once, and 150 random steps.
- **Sheets,** with stray quotes, other line endings, odd headings, a cut-off row and an impossible date.
- **The built server,** with 3,000 bridges, 600,000 looks, and a plan and a job at each. No list took over 0.4 s, before or after a kill and a restart. Also tried: a stranger, forged years, odd text, and twelve corrections at once, of which one was saved.

Two bugs were found, and both lose a look that hasn't been sent.

### Bugs
**1. An unsent look can't be reached once its bridge is removed.**
- *Input.* Mill Creek has no reports. Ann opens "Report a look" from its page, and enters birds empty, bats occupied and the note "Pier 2 colony". Her send fails for lack of signal, and she closes the tab. An admin removes Mill Creek, as the office would with a spare entry that has no reports. Ann opens the form's address again.
- *Right answer.* She can still read her look, and send it to another bridge or discard it. NOTES.md says that it "stays on the device, for that account, until it's sent or discarded", and it does come back if the bridge is merged instead.
- *What it did.* The page says only "That bridge isn't on the list." Neither Bridges nor Report mentions the look, and nor does the form of a new entry with the same name and number. If her tab was still open, a notice quotes the note until she reloads, but not the day or the bat sighting.

**2. An unsent look is erased after about six months, without a word.**
- *Input.* On 2027-01-09, Ann enters birds empty and bats occupied on Mill Creek's form, and closes the tab without sending it. She next opens that form, in the same browser, on 2027-08-09.
- *Right answer.* The look is offered with "Continue here", by the same line of NOTES.md. It is on 2027-05-09.
- *What it did.* The form is blank, with no notice. Neither the list of bridges nor the bridge's page reminds her of an unsent look, and a crew may well go that long between looks at one bridge.

### For the owner to decide
README.md or NOTES.md names each of these, so they aren't counted as bugs. Each was tried, and the first five can leave a week open for work when it shouldn't be.

1. **A crew can't put a sighting on its true day, and nobody is told.** Ann reports bats on 2026-10-12, and corrects that to 2026-10-02. It's refused, with "Ask her to correct it", and a job for Oct 1 – Oct 7, 2027 stays Clear. The ticket lets a sender correct their look. This is the open question in NOTES.md. Until it's settled, she can report the bats again on the right day, but the form doesn't suggest that.
2. **An import brings back a day that was corrected.** Download the reports, correct an empty look from 2026-10-12 to 2026-10-02, and import that file. Oct 8 – Oct 14 is empty again, though nobody looked then, and the preview doesn't mention the correction.
3. **A sighting that an import left out as a repeat shares the fate of the look that it matched.** Take a week that was found empty on 2025-06-04, and a sheet with bats on 2026-06-04 and no note. The week ends up empty in each of these cases:
   - A crew's like sighting is saved first, and the biologist later corrects that one to another week.
   - An earlier import had the same row, and is undone with the box ticked.
   - A like sighting had already been dismissed.
4. **Another bridge's rows are imported if the column has another heading.** With `Bridge no.` and `B-77`, a row made Jan 1 – Jan 7 empty at B-1, after only the warning about ignored columns. `Structure  number` with two spaces, and `Bridge` with a no-break space after it, are ignored in the same way, though they look like the headings that are checked.
5. **An admin can invite a second address of their own as a biologist,** and so dismiss sightings.
6. **Reports and corrections have no limit.** One bridge refused a further import at 54,000 looks with the longest notes, though its reports still loaded. A look with 1,500 corrections could still be dismissed. Nobody is likely to get there without a script.
