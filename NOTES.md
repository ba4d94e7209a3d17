# Notes

## Open questions
The brief and the tickets leave these open. Each has the answer that the app gives today.

- **Should a day be shifted once the scientist has named or set aside one of its reports?** The ticket moves all of a day's reports, but such a report has to stay as it was measured, and a shift can't move just some. So the whole shift is refused, and the ranger is told which reports are in the way. The scientist has to release them or put them back first, one at a time, which is slow after a whole day has been confirmed.

## Rules that must always hold

### Who may see and do what
- A visitor sees nothing about any trackway, and can't join without an invitation. Fossils get stolen.
- A ranger sees every trackway, report and prediction, and reports prints.
- The scientist can do all that a ranger can, and also invites people and names them.
- An invitation stops working once its sender is disabled or demoted.
- Only the scientist adds, names, edits or removes a trackway, or sets its longest step.
- Only the scientist names a print.
- Only the scientist declares two reported prints to be the same one, or takes that back, however the step is measured. The app may suggest it, but never does it.
- Only the scientist sets a report aside, or records a check of a prediction.
- Only the scientist sees people's email addresses.

### Reports
- Nobody reports in someone else's name.
- A day is saved whole or not at all, in the name of whoever entered it, and joins nothing.
- A day's lines never come back under another date, trackway or person.
- A confirmation joins just the reports that the scientist was shown together and ticked, and changes no measurement.
- A shift moves all of one person's reports for that trackway and day by the same amount, or none of them.
- A shift changes nothing but those distances, and joins nothing.
- An amount that was typed before a day changed never shifts it without a warning.
- Nobody changes or withdraws someone else's measurement, not even the scientist.
- A report that the scientist has named or set aside stays as it was measured.
- Nobody reports a print for a day that hasn't come yet.
- A left print and a right print are never the same print.
- Every named print has been reported by someone.
- No trackway, or print of one trackway, is given a name that differs from another's only in case or spacing.
- A trackway that has reports is never removed.

### Predictions
- The usual step lies between the print length and the longest step.
- A gap gets predicted prints only when their number keeps left and right alternating.
- A predicted print lies inside its gap, and never overlaps a reported one or another prediction.
- Predictions never feed into the usual step, even once the scientist has checked them.
- The step and the predictions don't depend on the order of the reports, or on which prints have names.

## Other rules that a user would notice
- Distances are in meters, to the centimeter, from 0 to 2,000.
- A report's date decides its season, by the northern calendar: spring is March to May, and so on.
- A report counts at once. It's a print of its own, with no name, until the scientist names it, joins it to another or sets it aside.
- A print that has several reports lies at their median.
- Two prints overlap if they're closer than the trackway's print length. That distance is never taken for a step.
- Of two prints at one distance, the left one comes first.
- Neighboring prints of one foot are a run when each overlaps the next, and a lone print is a run of one. A run joins nothing: its prints stay separate, their overlaps are marked, and gaps lie between neighboring prints.
- Neighboring runs of opposite feet are measured from median to median, unless their nearest prints overlap. A median that falls on half a centimeter is rounded up.
- The usual step is a median of those distances, leaving out any that's longer than the longest step. A first median picks out the distances that round to one step, and the usual step is the median of those.
- A trackway's longest step is optional, and is in whole centimeters from its print length to 2,000. A save that leaves it outside that range is refused. While it's empty, it's eight times the current print length. Everyone sees the value in force.
- The longest step doesn't limit a gap's steps. With a usual step of 1.90 m and a longest of 2.00 m, a gap of 4.20 m is filled with two steps of 2.10 m.
- If the longest step leaves no step, nothing is predicted and no gap is marked. The trackway's screen says that the prints are too far apart, and that the scientist can raise it.
- A step from fewer than three distances is shown with a warning.
- Neighbors of opposite feet count as one step from half the usual one up to one and a half, and aren't marked.
- A gap is divided by the nearest whole number of usual steps. If that number doesn't fit, or the feet don't alternate with it, no other is tried, and the gap is marked for a second look.
- Missing prints fit a gap if their steps are within 15% of the usual one, and there are at most 8 of them. If those steps would be shorter than a print, the gap gets no predictions, and is marked for a second look.
- A report's form is never filled in from a prediction.
- A report that's set aside stays in the list, with the reason, and counts for nothing until it's put back.
- When names are compared, any run of spaces, tabs or line breaks, of whatever kind, counts as one space, and as none at either end. Zero-width spaces, word joiners and soft hyphens count for nothing. A name is saved as it was typed.
- Names that an earlier release saved stay, even if they now count as one. Each keeps its exact name through an edit, a join or a confirmation, and can be renamed to any that's free.
- The name that's offered for a print counts on from the highest number, and skips any that's taken. It starts with "P" if the scientist's own style would be too long.
- The scientist can release a report from its print. It then has no name, and its ranger can correct it. A print's name goes with its last report.
- Joining two named prints keeps one name, and frees the other, which can then be offered for a different print.
- A check is of a place. It stays with a prediction of the same foot that overlaps that place, and says "Found" once a reported print does. A prediction that overlaps several checks goes by the latest, and its dialog lists the rest.
- An open prediction's dialog follows the prediction of the same foot that overlaps the place that was opened, and says that it's gone only if there's none. A half-written check keeps its choice and note, and its next save is stopped once.
- A second check of a prediction replaces the first, with its note.
- A spot where the scientist found nothing is still predicted, but is crossed out.
- A day can be reported once it has begun anywhere on Earth.
- Notes, reasons and directions appear whole, on the field sheet and on every screen. A long word is wrapped.
- The spreadsheet has no predictions, and no directions.
- A ranger can't report the same foot at the same distance twice for one day.
- A park can have several scientists, so that one can hand over to the next. They have the same rights, and each can demote or disable any other.
- The change that disables a scientist, or makes them a ranger, withdraws every unaccepted invitation that they were the last to send, whatever its role. Its address is then free, and restoring the scientist doesn't bring it back. Whoever made the change is told how many, if any. An invitation that was sent before senders were recorded stays.
- Any decision is refused if what it's about has changed since it was shown.
- For a change of role, a disabling, an enabling or a withdrawal, that means the person's role, or whether they're disabled or still invited, even if it has changed back. Their name doesn't count. Inviting someone again isn't such a decision, and gives them the role that's on the form.

### Reporting a day
- Anyone who can report a print can report a day, which is one date and 1 to 500 lines. Blank lines count in line numbers, but not toward the 500.
- A line has a distance in meters, a foot and an optional note, separated by spaces or tabs. The foot is L, R, left or right, in any case. The note is the rest of the line, trimmed.
- Each line follows the rules for a single report, and mustn't repeat the distance and foot of an earlier line, even one that's wrong itself. If any line is wrong, nothing is saved, the text stays, and every wrong line is listed with its number and reason.
- Before saving, each line has the first label that fits the trackway as it stands, without the day's other lines: "Check the foot" if it overlaps a print of the other foot, "Seen before" if it overlaps one of its own, "As predicted" if it overlaps a prediction of its foot, or else "New". Labels never stop a save or change a measurement.
- Pressing a wrong line's message selects that whole line in the text, without its line break, and brings it into view.
- The lines become ordinary reports, and the ranger is told how many.
- Unsaved lines stay on the device, for that person and trackway, until they're saved or discarded, even through a sign-out. They're erased if nobody opens them for six months.
- They come back with the date that they had, whether it was suggested or typed. That's at once, or at "Continue here" if the form now suggests another day or they're open in another tab. If their trackway has been removed, its form's address shows them, to copy or discard.
- "Cancel" asks before it discards the form's lines, unless they're blank. It leaves alone any that are waiting for "Continue here".
- After a save or a discard, the form starts empty, with today's date. Deleting the lines by hand leaves the date as it is.

### Shifting a day
- "Shift a day" is offered to anyone who has a report on the trackway, even one that's named or set aside. They pick one of their own days there. The latest comes first, and is picked to begin with.
- The amount is in meters, to the centimeter, and may be negative. Before saving, each of their reports for that day is shown with its distance now and afterward, in order along the line and 100 to a page. A shift covers every page.
- Saving adds the amount to those distances, and says how many reports moved. A report may land where another of that day's was before the shift. The scientist's checks stay where they are.
- A shift is refused, with the reason, if the amount is zero or finer than a centimeter, if a distance would end up outside 0 to 2,000 m, or if one of the reports is named or set aside.
- It's also refused if one of that person's reports for the day has been added, withdrawn or corrected since they were shown, even in its note. The server compares them as they stand, so a change that has been undone doesn't count. Nor do changes elsewhere.
- If such a change reaches the screen while the day is shown, the next press is stopped and says so. A press after that shifts the distances that are now shown.
- A screen that's reloaded, reopened or returned to has no amount. Picking another day keeps the amount, unless that day has changed since it was typed.
- A shift is refused as too large if the day's reports come to over 16 MB, which takes about 10,000 with the longest notes.

### Reviewing
- Neighbors among one foot's prints are in one group if they're less than two print lengths apart, and a lone print is a group of one. "To review" has a row for each group that has an unnamed print, in the order of their first prints.
- The badges on "To review" and on the first screen count unnamed prints, and not groups.
- A group is doubtful if two of its prints don't overlap, two have names, two were reported by one ranger for one day, or one overlaps a print of the other foot. Reports that are already one print raise no doubt about each other.
- A doubtful row gives all its reasons, and offers a name or a join for each unnamed print. Any print in any row opens its dialog, where it can be named, joined or set aside.
- Every other group is clear, and has a box, unticked at first. A page has up to 100 rows, and "Tick all" and "Confirm" cover only that page. Ticks on another page wait there.
- "Confirm" makes each ticked group one named print, and says how many. A group keeps its name if it has one. The others get the names that would be offered one after another, in order along the line, and show them before the press.
- The whole press is refused, with the reason, if a ticked group's reports or name have changed since it was shown, if it's no longer clear, or if the name shown for it has been taken. A report's day and note count, and its ranger's name doesn't. Changes elsewhere don't matter.
- A group that changes on screen loses its tick, even if it changes back. It keeps it if only the name that it would get changes.
- A press is refused as too large if its groups' reports come to over 16 MB, which takes about 10,000 with the longest notes. Ticking fewer gets round that.
