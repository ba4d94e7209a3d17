# The Missing Footprint

This web app shows where a fossil footprint may lie hidden under sand.

A trackway is a line of prints that one animal left, and the shifting sand uncovers different ones each season. Rangers report the prints that they can see, each with its foot and its distance along a fixed line. The app draws all the seasons together, works out the animal's usual step, and predicts prints in the gaps where they would fit. The park's scientist names the prints, says which reports are of the same one, and checks the predictions.

## Try it
You need Stet, and Node 22.15 or later. Run this in the project's folder, and wait until it says "Open http://127.0.0.1:8081".

    ADMIN_EMAIL=you@example.com ADMIN_PASSWORD=sand-and-stone stet run --watch

1. Open that address, and sign in as `you@example.com` with the password `sand-and-stone`. You're now the park's scientist.
2. Press "New trackway", give it the name `Long Wash`, and press "Add trackway". Leave its print length at 25 cm.
3. Press "Report a day", and paste these into "Lines". Each is a distance in meters, and a left or a right foot.

   ```
   0.40 L
   1.20 R
   2.00 L
   4.40 R
   5.20 L
   ```

4. Press "Save reports".

The usual step is now 0.80 m, and the gap from 2.00 m to 4.40 m is three of those steps. So "Where prints may be hidden" lists **a right print at 2.80 m and a left print at 3.60 m.** Ctrl-C stops the server, and what you've entered stays in the folder data/.

From there you can try the rest.
- "Check", beside a prediction, asks the rangers to look there, or records that there's nothing.
- "To review" lists the prints that have no name yet, with near ones grouped. You can tick a page of groups, and confirm each as one named print at one press.
- "Shift a day" moves all your reports for a day, if you measured them from the wrong zero.
- "Field sheet" is a page to print and take out, and "Reports" has a spreadsheet to download.
- "People" invites rangers, who can't join any other way. `stet run` prints each invitation instead of mailing it.

## How it predicts
Each report counts as a print of its own until the scientist joins it to another. A print that has several reports lies at their median. Two prints *overlap* if they're closer than the trackway's print length.

1. Neighboring prints of one foot that each overlap the next are a *run,* and so is a lone print. They may be repeated reports of one print, so they're measured together, from their median, even before they're joined.
2. The app measures from each run to the next, if they're of opposite feet and their nearest prints don't overlap. It leaves out any distance that's over the trackway's *longest step,* which is eight print lengths unless the scientist sets it.
3. Some of those distances may be several steps, with sand between. So a first median picks out the ones that round to one step, and the *usual step* is the median of those.
4. Each gap between two neighboring prints is divided into the nearest whole number of usual steps. It gets predictions if that leaves 1 to 8 prints missing, the steps are within 15% of the usual one and no shorter than a print, and left and right alternate. The predictions share the gap evenly, to the centimeter.

NOTES.md has the app's other rules.

## Limits
- Where sand hides most of a trackway, several steps together can pass for one, if they're no longer than the longest step. The predictions can then be wrong with no warning.
- Repeated reports of one print that are a print's length or more apart shorten the step, until the scientist joins them.
- Names that differ only in case or spacing count as one, but look-alike letters from different alphabets don't. So a Latin "P1" and a Cyrillic "Р1" can both be given.
- On "People", the word "invited" doesn't show whether the mail arrived or its link works. Inviting someone again sends a new one.
- An invitation is withdrawn when its sender is demoted or disabled, unless it was sent before the app recorded senders.
- A day's unsaved lines stay on the device through a sign-out. The app shows them to nobody else, but someone who has the device could read its storage.
- The page is built with Stet's support for web pages, which is experimental and has known bugs. It has only been tried in Chromium.

## What's proved, and what's only tested
A rule is *proved* if `stet prove` shows that the code keeps it for every input. It's *only tested* if `stet test --scripts` tries it on examples, which can miss a case.

The proofs have four limits.
- They don't show that a prediction is right, or that the usual step is the animal's true one. "Limits" has two cases where it isn't.
- They don't cover what a screen shows or sends. So "as it was sent" doesn't prove that it's what the person saw or typed.
- They say nothing of a request that crashes or never ends, or that's turned away first, as when it's too large or its sender is signed out.
- They trust Stet's store to hold the rows that it's given.

### Predictions
These are proved of what the server sends for a trackway's screen. The list of trackways is proved to get the same prints, step and predictions.
- Each report is in exactly one print, unless it's set aside, when it's in none. Reports are one print only if they've been put in the same one. A print has its reports' foot, and lies at a median of their distances.
- The usual step comes from the reported prints alone, by steps 1 to 3 above. No prediction or check changes it.
- The usual step lies between the print length and the longest step. The prints are said to be too far apart exactly when there are distances to measure, and all are over the longest step.
- A few stray distances can't move the usual step far. If more than half of those that count are alike, it lies among them. Alike means that the longest is under 1.5 times the shortest.
- A gap gets predictions exactly when step 4 says so, and they lie where it says. Any other gap is given a reason that's true of it.
- There are no other predictions, and none overlaps a reported print or another prediction.
- A prediction has just those of the scientist's checks that are of its foot and overlap it, and goes by the latest. Any other check is listed separately, and counts as found exactly when a reported print of its foot overlaps it.
- The field sheet's rows are one for each print and prediction, in order, and a prediction's says "Predicted."

It's only tested that the median of an even number of values is halfway between the middle two, and that the saved checks are fetched and passed on to the page.

### Reporting
These are proved.
- A single report is saved as it was sent, unless its trackway is gone, its day hasn't begun, or it repeats one of that ranger's.
- A day is saved exactly when its trackway exists, the day has begun, and it has 1 to 500 lines with none wrong. Otherwise nothing changes.
- Each of a saved day's lines becomes one unnamed report of whoever sent it, and repeats none of theirs. Only blank lines are skipped, and no other report changes.
- The label that a line gets before it's saved, such as "As predicted", is the first that fits the prints and predictions that the page has.

It's only tested that a line's distance, foot and note are read correctly, and that a right line is never called wrong.

### Reviewing
These are proved.
- Every unnamed print is in a *group.* A group's prints are of one foot, each is less than two print lengths from the next, and no other print of that foot is so near to one of them.
- A group is given each of the four doubts in NOTES.md exactly when that doubt is true of it.
- A confirmation is only saved if each group that was sent is still waiting, just as it was sent, and has no doubt.
- Each of those groups then becomes one print, with just its reports and the name that was sent. That's the group's own name if it has one. No other report changes, and no measurement does.
- The names that the page offers next differ from each other, and from those in the list of names that it works from.

The first two are proved of the grouping alone. It's only tested that the grouping is given all of the trackway's prints and the right print length, and that each group reaches the page once, with its prints' own name, rangers and days. It's also only tested that a valid confirmation is accepted, that the page's list has every name in use, and that the names count on in turn.

### Shifting a day
These are proved.
- A shift is saved exactly when its trackway exists, the sender has reports there for that day, those are all as they were sent with none added or missing, none is named or set aside, and each would end up from 0 to 2,000 m.
- Each of those reports then moves by the amount, and the count that's returned is theirs. If the shift is refused, nothing changes.
- A shift changes nothing but those distances, and never makes one of a ranger's reports repeat another.
- Straight after a shift, another that sends the old distances is refused, whatever its amount.

A screen that has caught up sends the new distances. It's only tested that such a screen first warns, or drops the amount that was typed before. It's also only tested that an amount is refused if it's zero or finer than a centimeter.

### Saved data
It's proved that no change that the app makes can break these rules. The server checks them on every change as well.
- Only the scientist changes a trackway, names a print, joins or releases reports, sets one aside, records a check or sets someone else's name.
- Only a join or a confirmation puts reports together. A join is also proved to take just the reports of the two prints that were sent, and to change no other.
- A print's reports are all of one foot, and every named print has a report.
- No trackway, or print of one trackway, is given a name that counts as the same as another's. Two such names that an earlier release saved can stay.
- Only a report's own ranger makes, changes or withdraws its measurement, and nobody does while it's named or set aside.
- A report is of a trackway that exists, and of a day that has begun somewhere on Earth.

These say what can't happen. Except where a section above says when something is saved, it's only tested that a valid change is accepted. It's also only tested which spellings count as one name, that data with two such names opens, and that such a name never passes to another print.

### Checked, but not proved
- At each start, the server checks that every saved report has a trackway, and that every named print has reports, all of one foot.
- On every change, the server checks that each invitation's recorded sender is still a scientist, and isn't disabled. It's only tested that the sender is recorded, and that a withdrawn link stops working.
- The compiler checks that just one function reads the directions to a trackway, and that just one request lists the accounts. It's only tested that the first is for people who are signed in, and the second for the scientist.
- The compiler checks that only a request to join or confirm can declare a join, that the server never makes up what the scientist has seen, and that only the code of those two buttons sends such a request. It's only tested that the buttons wait for a press.

### Everything else is only tested
That includes signing in and who has which role, the drawing, the seasons, selecting a wrong line, and keeping a day's unsaved lines. It's also only tested that the order of reports makes no difference, and that a dialog follows its prediction.
- Most tests play a scene with the real page and server. Some have screens that are out of date, people who act at once, lost replies or crashes.
- Some generate actions or prints, and compare the app with a slow, plain model of its reports, invitations, groups or unsaved lines.
- Two play a scene with and without a secret. They see that no reply tells a ranger or a visitor an email address, or tells a visitor of a trackway, a report, a name or a check. They don't compare how long a reply takes, and the visitor's tries signing in only with a wrong password.
- A script gives the built server a 600 m trackway, 20 days of 500 lines and a shift of 10,000 reports.

## Finding your way
- src/ is the server.
  - records.stet and state.stet have the saved data and its rules, and access.stet says who may do what.
  - rhythm.stet, gaps.stet and trail.stet work out the step and the predictions, and groups.stet finds the groups. None of those is ever saved.
  - prints.stet has the scientist's decisions about prints, whose work is done in gathering.stet and confirming.stet. names.stet says which names may be given.
  - The scenes are in the .tests files, and share the helpers in fieldwork.tests.
- site/ is the page, which starts in site/src/app.stet.
- share/ has what both use. notebook.stet reads a day's lines, places.stet says when two places overlap, predictions.stet finds the prediction at a place, shifting.stet says where a shift puts a report, and spelling.stet says when two names count as one.
- proofs/found/ has the proofs that took a long search. Commit what `stet prove` saves there.
- saved/ records the types that are saved. After changing one, run `stet accept`.

A change has to pass `stet prove --thorough`, and then `stet test --thorough --scripts`.

The page uses Stet's look, data tables, dialogs, tabs, menus, toasts and drafts. It departs from Stet's parts in these places.
- The drawing doesn't use extra/zoomable, which enlarges both ways at once. A trackway is long and thin, so it scrolls sideways instead, and the seasons' names stay in view.
- The review is a list, and not a data table. A table's selection gives every row a box and goes by id, but only a clear group has a box, and it loses its tick when it changes.
- A day is typed as text, and not in a table's grid, so that a wrong line can stay as it was written.
- A shift's table is in pages of 100, since as one scrolling list it was too wide for a phone.

## Putting it online
Run `stet release`, which proves and tests the app, and writes it to out/. To build for another kind of machine, add a target, such as `--target x86_64-linux-gnu`, and to have the built files verified, add `--verify`. Copy everything in out/ to the server, and start `out/main` there with these environment variables. It serves the page too.

| Variable | What to set it to |
|-|-|
| `HOST`, `PORT` | It listens on 127.0.0.1 and port 8080 by default. `HOST=0.0.0.0` serves other machines. |
| `HOSTS` | List the names that people call it by, separated by commas, such as `prints.example.com` or a router's `nas.lan`. The server refuses any other, apart from an address or a local name such as localhost. |
| `STET_BEHIND_PROXY` | `https` says that a proxy in front of it handles TLS. With no proxy, as on a local network, set it to `none`. Passwords and cookies then travel unencrypted. |
| `DATA` | This is the folder that it saves in, which has to be on a disk that lasts. |
| `DATA_THERE` | Set this to `1` after the first start, so that it won't start empty if that disk is missing. |
| `ADMIN_EMAIL`, `ADMIN_PASSWORD` | These add the first scientist. Choose a password of your own, and an address that's yours, since its mail can reset the password. If no scientist can sign in, a new address adds another. |
| `SMTP`, `SMTP_LOGIN` | The first is the mail relay's `HOST:PORT`, and the second is `user:password@HOST` if the relay needs a login. Without mail, nobody can be invited. |
| `MAIL_FROM`, `SITE_URL` | These are the sender's address, and the address that a mail's links lead to. |

To back it up, stop the server, copy the whole `DATA` folder, and start it again. Never copy that folder while the server is running. To restore it, start the server with `DATA` set to a copy of the backup.

Some copies of Stet can also run `stet deploy docker` after a release. That adds a Dockerfile, for a hosting service, and out/backup. `out/backup --from FOLDER --to NEW_FOLDER` makes a backup without stopping the server.
