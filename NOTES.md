# Notes

## Rules that must always hold

### Who may see and do what
- A visitor sees nothing about any trackway, and can't join without an invitation. Fossils get stolen.
- A ranger sees every trackway, report and prediction, and reports prints. The scientist can do all that a ranger can.
- Only the scientist invites people, names them or sees their email addresses. An invitation stops working once its sender is disabled or demoted.
- Only the scientist adds, names, edits or removes a trackway, or sets its longest step.
- Only the scientist names a print, sets a report aside or records a check of a prediction.
- Only the scientist declares two reported prints to be the same one, or takes that back. The app may suggest it, but never does it, whether it's measuring the step, saving a day or shifting one.

### Reports
- Nobody makes, changes or withdraws a measurement in someone else's name, not even the scientist.
- A report that the scientist has named or set aside stays as it was measured. Until it's released or put back, it can't be corrected or withdrawn, and its ranger's day can't be shifted.
- Nobody reports a print for a day that hasn't yet begun anywhere on Earth.
- A day is saved whole or not at all, and its lines never come back under another date, trackway or person.
- A shift moves all of one person's reports for that trackway and day by the same amount, or none of them, and changes nothing else.
- An amount that was typed before a day changed never shifts it without a warning.
- A confirmation joins just the reports that the scientist was shown together and ticked, and changes no measurement.
- A left print and a right print are never the same print.
- Every named print has been reported by someone.
- No trackway, or print of one trackway, is given a name that differs from another's only in case or spacing.
- A trackway that has reports is never removed.

### Predictions
- The usual step lies between the print length and the longest step.
- A gap gets predicted prints only when their number keeps left and right alternating.
- A predicted print lies inside its gap, and never overlaps a reported one or another prediction.
- Predictions never feed into the usual step, even once the scientist has checked them.
- The step and the predictions don't depend on the order of the reports, or on which prints have names.

## Other rules that a user would notice

### Reports and prints
- Distances are in meters, to the centimeter, from 0 to 2,000.
- A report's date decides its season, by the northern calendar: spring is March to May, and so on.
- A ranger can't report the same foot at the same distance twice for one day.
- A report's form is never filled in from a prediction.
- A report counts at once, and has no name until the scientist names or joins it. Releasing it from its print makes it a print of its own again, with no name.
- A report that's set aside stays in the list, with the reason, and counts for nothing until it's put back.
- Of two prints at one distance, the left one comes first.
- Notes, reasons and directions appear whole, on the field sheet and on every screen. A long word is wrapped.
- The spreadsheet has no predictions, and no directions.
- A shift or a confirmation is refused as too large if its reports come to over 16 MB, which takes about 10,000 with the longest notes. For a confirmation, ticking fewer groups gets round that.

### Names
- When names are compared, any run of spaces, tabs or line breaks, of whatever kind, counts as one space, and as none at either end. Zero-width spaces, word joiners and soft hyphens count for nothing. A name is saved as it was typed.
- Two saved names that count as one are twins, which only an earlier release could save. Each keeps its exact name through an edit, a join or a confirmation, and can be renamed to any that's free.
- The name that's offered for a print counts on from the highest number, and skips any that's taken. It starts with "P" if the scientist's own style would be too long.
- A print's name goes with its last report. So joining two named prints keeps one name and frees the other, which can then be offered for a different print.

### The step and the gaps
- A trackway's longest step is optional, and is in whole centimeters from its print length to 2,000. A save that leaves it outside that range is refused. While it's empty, it follows any change to the print length. Everyone sees the value in force.
- The longest step doesn't limit a gap's steps. With a usual step of 1.90 m and a longest of 2.00 m, a gap of 4.20 m is filled with two steps of 2.10 m.
- If the longest step leaves no step, nothing is predicted and no gap is marked. The trackway's screen says that the prints are too far apart, and that the scientist can raise it.
- A median that falls on half a centimeter is rounded up.
- A step from fewer than three distances is shown with a warning.
- Gaps lie between neighboring prints, and not between runs, so the overlaps within a run are marked.
- Neighbors of opposite feet count as one step from half the usual one up to one and a half, and aren't marked.
- If the nearest whole number of steps gives a gap no predictions, no other is tried, and the gap is marked for a second look.

### Checks
- A check is of a place, so it stays there when reports are shifted. A prediction's dialog lists all the checks that overlap it.
- A second check of a prediction replaces the first, with its note.
- A spot where the scientist found nothing is still predicted, but is crossed out.
- An open prediction's dialog follows the prediction of the same foot that overlaps the place that was opened, and says that it's gone only if there's none. A half-written check keeps its choice and note.

### People
- A park can have several scientists, so that one can hand over to the next. They have the same rights, and each can demote or disable any other.
- The change that disables a scientist, or makes them a ranger, withdraws every unaccepted invitation that they were the last to send, whatever its role. Its address is then free, and restoring the scientist doesn't bring it back. Whoever made the change is told how many, if any.
- Inviting someone again gives them the role that's on the form, whatever has changed meanwhile.

### Reporting a day
- A day's lines all have one date. Blank lines count in line numbers, but not toward the limit of 500. The ranger is told how many reports were saved.
- A line has a distance in meters, a foot and an optional note, separated by spaces or tabs. The foot is L, R, left or right, in any case. The note is the rest of the line, trimmed.
- Each line follows the rules for a single report, and mustn't repeat the distance and foot of an earlier line, even one that's wrong itself. If any line is wrong, the text stays, and every wrong line is listed with its number and reason. Pressing that message selects the whole line, without its line break, and brings it into view.
- Before saving, each line has the first label that fits the trackway as it stands, without the day's other lines: "Check the foot" if it overlaps a print of the other foot, "Seen before" if it overlaps one of its own, "As predicted" if it overlaps a prediction of its foot, or else "New". Labels never stop a save or change a measurement.
- Unsaved lines stay on the device, for that person and trackway, until they're saved or discarded, or until nobody has opened them for six months.
- They come back with the date that they had, whether it was suggested or typed. That's at once, or at "Continue here" if the form now suggests another day or they're open in another tab. If their trackway has been removed, its form's address shows them, to copy or discard.
- "Cancel" asks before it discards the form's lines, unless they're blank. It leaves alone any that are waiting for "Continue here", and so does saving other lines.
- After a save or a discard, the form starts empty, with today's date. Deleting the lines by hand leaves the date as it is.

### Shifting a day
- "Shift a day" is offered to anyone who has a report on the trackway, even one that's named or set aside. They pick one of their own days there. The latest comes first, and is picked to begin with.
- The amount is in meters, to the centimeter, and may be negative. Before saving, each of their reports for that day is shown in order along the line, 100 to a page, with its distance now and afterward, or with the fact that it's named or set aside. A shift covers every page.
- Saving says how many reports moved. A report may land where another of that day's was before the shift.
- A shift is refused, with the reason, if the amount is zero or finer than a centimeter, or if a distance would end up off the line.
- A screen that's reloaded, reopened or returned to has no amount. Picking another day keeps the amount, unless that day has changed since it was typed.

### Reviewing
- "To review" has a row for each group that has an unnamed print, in the order of their first prints. Its badge, and the first screen's, count those prints.
- A group is doubtful if two of its prints don't overlap, two have names, two were reported by one ranger for one day, or one overlaps a print of the other foot. Reports that are already one print raise no doubt about each other.
- A doubtful row gives all its reasons, and offers a name or a join for each unnamed print. Any print in any row opens its dialog, where it can be named, joined or set aside.
- Every other group is clear, and has a box, unticked at first. A page has up to 100 rows, and "Tick all" and "Confirm" cover only that page. Ticks on another page wait there.
- "Confirm" says how many prints it made. The groups that have no name get those that would be offered one after another, in order along the line, and show them before the press.

### Screens that are behind
A decision is refused whole, with the reason, if what it's about has changed since it was shown. Changes elsewhere don't count. If the change reaches a screen that's shifting a day or checking a prediction, the next press is stopped and says so, and a press after that goes by what's now shown.
- For a change of role, a disabling, an enabling or a withdrawal, what counts is the person's role, and whether they're disabled or still invited, even if it has changed back. Their name doesn't count.
- For a shift, it's whether one of that person's reports for the day has been added, withdrawn or corrected, even in its note. The server compares them as they stand, so a change that has been undone doesn't count.
- For a confirmation, it's each ticked group's reports and name, whether it's still clear, and whether the name shown for it has been taken. A report's day and note count, and its ranger's name doesn't. A group that changes on screen loses its tick, even if it changes back, but keeps it if only the name that it would get changes.
