# Reviews

## January 9, 2027, at a84fed4
I read the server and the page, and ran the built server with Chromium at desktop and phone widths. I tried visitors and the wrong role, invitations that are resent, withdrawn or raced, eight shifts at once, a kill and a restart, odd lines, names and amounts, double presses, slow and lost saves, and Back, reloads and closed tabs in the middle of a form. I also tried the labels at their edges, the spreadsheet with notes like `=1+1`, a printed field sheet of 5,475 rows, which came out whole, and a review of 9,000 reports, where opening the trackway took 4.5 s and a join 2 s. I tried no other browser, and no real phone or mail relay.

### Bugs, worst first
**1. A day's lines that are put back after midnight are put back under the wrong day.**
- Input: on January 8, a ranger opens "Report a day", leaves "Day seen" as January 8, and types `6.00 R` and `6.80 L`. With no signal, "Save reports" says that the server can't be reached. They close the tab. On January 9 they open the screen again, and press "Save reports".
- Right answer: the lines come back with January 8, or the ranger is told that the day has changed. It's the day that they were typed and sent for, and a report's date decides its season and the day that it's shifted with.
- What it did: it put the lines back, said "What you had typed here has been put back", and set "Day seen" to January 9. Both reports were saved for January 9. Putting that right takes a correction for each report, of up to 500.
- It also happens with no failed save, and after a plain reload, which gives no notice at all. In a scene: type into "Lines", `wait(16h)` and `tab.reload()`. The lines are back, and "Day seen" has gone from 2027-03-01 to 2027-03-02.

**2. Two trackways, or two prints of one trackway, can have what every reader sees as the same name.**
- Input: the scientist adds `Long Wash`, and then `Long  Wash`, with two spaces. Or they name one print `LW 1`, and another `LW  1`.
- Right answer: the second is refused, as `long wash` and `P1 ` are beside `Long Wash` and `P1`. NOTES.md says that no two trackways share a name, and nor do two prints of one trackway.
- What it did: it saved both. The first screen lists "Long Wash" twice, so a ranger can't tell which to report on, and the field sheet has two rows called "LW 1". The server also accepts `Long Wash` with a no-break space, as a paste can bring.

### For the owner to decide
Each of these could hurt a user, and none breaks a rule as it's written.
- **Should a wrong zero be pointed out?** With L0.40 R1.20 L2.00 R4.40 L5.20 on one day and L0.72 R1.48 L2.30 R4.70 L5.52 on another, the step is "0.50 m from 3 steps" and both predictions go. Six gaps are marked, but nothing warns about the step or suggests a shift. README.md names this gap.
- **Should a step that's nearly the longest allowed get a warning?** With 25 cm prints, a true step of 0.60 m, and L0 R1.80 L3.60 R5.40 R9.00 showing, the step is "1.80 m", from enough distances to get no warning. Just one of the 11 hidden prints is predicted. README.md names this gap too.
- **Should overlapping repeats narrow a gap before they're joined?** L0 R0.80 L1.60 L3.20 R4.00 L4.80 predicts R2.40. A second ranger's L1.73 and L3.07 remove that prediction, until the scientist confirms the groups and it's back at 2.41. The step is measured between the runs' medians, but a gap between their nearest prints, as NOTES.md says.
- **Who puts right a day that its ranger can't shift?** A day that has been confirmed is refused until each report has been released, which is NOTES.md's open question. And nobody can shift the day of a ranger who has left, so the scientist can only set its reports aside, one at a time.
- **Should a second screen keep its amount once the day has been shifted?** Type -0.30 on two screens, and save on the first. A press on the second is stopped, as it should be. But if the second is reloaded first, or left and reached by Back, -0.30 is put back with no notice, and its first press moves the day again, from 7.10 to 6.80 to 6.50. The table does show the new distances.
- **Should a comma be accepted in a distance?** In an English browser, "Report a print" saves `1,200` as 1,200.00 m, and "Shift a day" reads it that way too, though the ranger may mean 1.2 m. "Report a day" refuses it, and all three refuse a comma with two digits after it.

## January 9, 2027, at 87114e5
This one looked where the review above didn't, on the built server and in Chromium. The code hasn't changed since, so the two bugs above are still open.
- **Accounts and mail:** two scientists demoting each other at once, requests that are still arriving as their sender is demoted or disabled, restarts with a different `ADMIN_EMAIL`, sessions and links after a change of password, and a local mail relay that refuses or defers.
- **Saved data:** an upgrade from the data of 3e25a26, a journal that's cut short or altered, a second server on the same folder, and a missing folder.
- **Screens:** German, French, Spanish and Arabic browsers, a time zone that's a day behind the server's, typing during a slow save, ticks after Back, dialogs whose subject changes while they're open, odd names to count on from, searching and sorting the tables, the downloaded spreadsheet, and printing in dark mode.
- **Size:** a review whose two groups have 2,425 prints opened in 1.3 s, and a first screen of 30 trackways, with about 49,000 prints drawn, in 4.2 s.

I didn't try a backup, since `stet deploy` needs a tool that this copy of Stet lacks, nor another browser or a real phone.

### Bugs
I found one, which is small and loses no saved data.

**1. An open prediction is said to be gone when it has only moved by a centimeter.**
- Input: Ann has reported L0.40 R1.20 L2.00 R4.40 L5.20, with 25 cm prints, and the scientist has asked rangers to look at the prediction R2.80. Ann opens that prediction. While it's open, Bo reports L2.02.
- Right answer: the dialog shows the prediction at 2.81 m, or says that it has moved. A print is still predicted there: NOTES.md keeps a check with a prediction of the same foot that overlaps its place, and the list behind the dialog says "Right print at 2.81 m" and "Look here".
- What it did: the dialog says only "The reports have changed, and no print is predicted there now.", so Ann is told that there's nothing to look for. The scientist gets the same in the middle of a check, whose form goes, with its note only quoted.

### For the owner to decide
Each of these could hurt a user, and none breaks a rule as it's written.
- **Should invitations from before senders were recorded be withdrawn?** On 3e25a26, a scientist invites a second address of her own as a scientist. After the upgrade she's disabled, which withdraws nothing. She opens the link, and is a scientist again. README.md and NOTES.md name this gap. It only matters until such links expire, a week after they were sent.
- **Should leaving "Report a day" ask first?** Type 60 lines, press the browser's Back, and close the tab. Nothing asks, and the lines are gone with no notice, though closing the tab on the form itself keeps them. "Cancel", which is beside "Save reports", also discards them at one press, and Back doesn't bring them back.
- **Should joining two named prints ask first?** With LW-2 at R0.80 and LW-3 at R0.82, "Same as LW-2" drops the name LW-3 at one press, and says only "These are now one print, LW-2." If LW-3 had the highest number, it's then offered for the next print, L1.60, so an older field sheet or spreadsheet has that name for a different print.
- **Should a second check keep the first?** Check R2.80 as "There's nothing there", with the note "Dug 40 cm, bare rock". Check it again as "Ask rangers to look", where the note starts empty. The first check and its note are erased, with no warning. A test expects this, but NOTES.md doesn't mention it.
- **Should People show an invitation that can't be used?** If the relay refuses the address, the scientist is told "The invitation is on its way.", the row says "invited", and only the server's log says otherwise. The row also says "invited" once that person has been disabled and enabled again, though their link is dead, and "Forgot your password?" sends them nothing.
