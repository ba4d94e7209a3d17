# The Missing Footprint

Rangers report the fossil prints that they can see along a trackway. The app draws all the seasons together, works out the animal's usual step, and marks where missing prints would fit. The park's scientist names the prints, says which reports are of the same one, and checks the predictions. A ranger can paste in a whole day, or shift one that was measured from the wrong zero, and the scientist can confirm a page of clear groups at one press. There's a field sheet to print, and a spreadsheet of the reports.

    ADMIN_EMAIL=you@example.com ADMIN_PASSWORD=… stet run --watch

That needs Node 22.15 or later. Open http://127.0.0.1:8081 and sign in with those details, which make you the scientist. Add a trackway, and invite rangers from People. `stet run` prints each invitation instead of mailing it. Nobody can join without one, and a scientist can demote or disable any other, which withdraws the invitations that they have out. On People, "invited" doesn't show whether the mail arrived or its link works. Inviting someone again sends a new one.

Names that differ only in case or spacing count as one. Look-alike letters from different alphabets still differ, so a Latin "P1" and a Cyrillic "Р1" can both be given.

Repeated reports that overlap are measured together, from their median, even before they're joined. Repeats that are a print's length or more apart still shorten the step until they're joined.

A distance that's longer than the trackway's longest step is never taken for the usual step. That's eight print lengths, unless the scientist sets it. Where sand hides most of a trackway, several steps together can still pass for one if they're no longer than the longest, and the predictions can then be wrong with no warning.

NOTES.md has the rules, and any open questions.

## What's proved, and what's tested
`stet prove` proves these for every input, for calls that return. It takes the word of Stet's store for what its tables do. Two gaps apply throughout:
- What a screen shows, and what it sends, are only tested. So "as it was sent" doesn't prove that it's what the person saw or typed.
- A request can be turned away before these rules apply, as when it's too large or its sender is signed out.

**From reports to predictions.** These hold of the survey, which is what the server sends for a trackway's screen. The first screen is proved to get that survey's prints, step and predictions.
- Each saved report of a trackway is in exactly one print, unless it's set aside, when it's in none. Reports are one print only if they've been put in the same one. A print has its reports' foot, and lies at a median of their distances.
- The usual step comes from those prints alone, so no prediction or check changes it. It isn't proved to be the animal's true step, and the top of this page has two cases where it isn't.
- The step is measured between runs, which are prints of one foot that each overlap the next. Neighboring runs of opposite feet that don't overlap give a distance, from median to median, which counts unless it's over the longest step. A first median picks out the distances that round to one step, and the usual step is a median of those. That the median of an even number of values is halfway between the middle two is only tested.
- If more than half of the distances that count are alike, the usual step lies among them. Alike means that the longest is under 1.5 times the shortest.
- The usual step lies between the print length and the longest step, which is the saved one, or else eight print lengths. The survey says that the prints are too far apart exactly when there are distances to measure and all are longer than that.
- A gap gets predictions exactly when its nearest whole number of steps leaves 1 to 8 prints missing, those steps are within 15% of the usual one and no shorter than a print, and left and right alternate. The predictions alternate, and share the gap evenly, to the centimeter. Any other gap is given a reason that's true of it.
- The survey's predictions are just those of its gaps. None overlaps a reported print or another prediction.
- The field sheet has one row for each print and prediction, in order, and a prediction's row says "Predicted."
- A prediction has just the checks of its foot that overlap it, and goes by the latest. Any other check is listed, and counts as found exactly when a reported print of its foot overlaps it. Fetching the checks and passing them on to the page are only tested.

**A day, and its review.**
- A day is saved exactly when its trackway exists, the day has begun, and it has 1 to 500 lines with none wrong. Each line then becomes one unnamed report of whoever sent it, which repeats none of theirs, and no other report changes. Otherwise nothing does. No line is skipped unless it's blank. Reading a line's distance, foot and note, and that a right line is never called wrong, are only tested.
- A line's label is the first that fits the survey that the page has.
- Every unnamed print is in a group. A group's prints are of one foot, each is less than two print lengths from the next, and no other print of that foot is so near to one. A group has each of the four doubts in NOTES.md exactly when that's true of it.
- That is proved of the grouping alone. That it's given all of the trackway's prints and the right print length, and that each group reaches the page once, with its prints' own name, rangers and days, is only tested.
- A confirmation is only saved if each group that was sent is still waiting, just as it was sent, and that grouping finds no doubt about it. Each then becomes one print, with just its reports and the name that was sent, which is the group's own if it has one. No other report changes, and no measurement. That a valid confirmation is accepted is only tested.
- The names that the page offers next differ from each other, and from a list of those in use. Making that list, and that the names count on in turn, are only tested.

**A shift.**
- A shift is saved exactly when its trackway exists, the sender has reports there for that day, those are just the ones that were sent and are as they were sent, none is named or set aside, and each would end up from 0 to 2,000 m. That an amount is turned away if it's zero or finer than a centimeter is only tested.
- Each of those reports then moves by the amount, and the count that's returned is theirs. No other report changes. If it's refused, nothing does.
- It changes nothing but distances, so it joins nothing. It never makes one of a ranger's reports repeat another.
- Straight after a shift, another that sends the old distances is refused, whatever its amount. A screen that has caught up sends the new ones. That it first warns, or drops an amount that was typed before the change, is only tested.

**Saved data.** No change that the app makes can break these. The server also checks them on every change.
- Only the scientist changes a trackway, names a print, joins or releases reports, sets one aside, records a check or sets someone else's name.
- Only a join or a confirmation puts reports together, so nothing else that the scientist does can. A join is also proved to take just the reports of the two prints that were sent, and to change no other.
- A print's reports are all of one foot, and every named print has a report.
- No trackway, or print of one trackway, is given a name that counts as the same as another's. Two such names that an earlier release saved can stay. Which spellings count as one, that such data opens, and that such a name never passes to another print, are only tested.
- Only a report's own ranger makes, changes or withdraws its measurement, and nobody does while it's named or set aside.
- A report is of a trackway that exists, and of a day that has begun somewhere on Earth.

A new report is proved to be saved as it was sent, unless its trackway is gone, its day hasn't begun, or it repeats one of that ranger's. That other valid changes are accepted is only tested. Rows that another release saved are checked at start-up for their trackway, their feet and empty prints.

**The server checks on every change** that each invitation's recorded sender is still a scientist, and isn't disabled. That isn't proved. Recording the sender, and that a withdrawn link stops working, are only tested. An invitation that was sent before senders were recorded is never withdrawn by itself.

**The compiler checks** that just one function reads the directions to a trackway, and that just one query lists the accounts. That the first is only for people who are signed in, and the second only for the scientist, is tested. It also checks that only a request to join or confirm can declare a join, that the server never makes up what the scientist has seen, and that only the code of those two buttons sends such a request. That the buttons wait for a press is only tested.

**Everything else is only tested,** by `stet test --scripts`. That includes signing in and who has which role, the drawing, selecting a wrong line (in Chromium alone), the seasons, that the order of reports makes no difference, screens that are out of date, keeping a day's unsaved lines, a dialog that follows its prediction, people acting at once, lost replies, crashes, and, on the built server, a 600 m trackway, 20 days of 500 lines and a shift of 10,000 reports. Generated actions compare the server with plain lists of reports and of invitations, and a day's form with a plain map of unsaved lines. Generated prints compare the groups with a slow model. Two tests play a scene with and without a secret, to see that no reply tells a ranger or a visitor an email address, or tells a visitor of a trackway, a report, a name or a check. They don't compare how long a reply takes, and the visitor's tries signing in only with a wrong password.

## Finding your way
- src/ is the server. records.stet and state.stet have the saved data and its rules, and access.stet says who may do what. rhythm.stet, gaps.stet and trail.stet work out the step and the predictions, neither of which is ever saved. Nor are the groups, which groups.stet finds.
- site/ is the page, which starts in site/src/app.stet. share/ has what both use, such as notebook.stet, which reads a day's lines, shifting.stet, which says where a shift puts a report, and spelling.stet, which says when two names count as one.
- The page uses Stet's look, data tables, dialogs, tabs, menus and toasts, and its drafts keep a day's unsaved lines. Those stay on the device through a sign-out. The app shows them to nobody else, but someone who has the device could read its storage. The drawing doesn't use extra/zoomable, which enlarges both ways at once. A trackway is long and thin, so it scrolls sideways instead, and the seasons' names stay in view. The review and a day's lines are lists, and not data tables. A table's selection gives every row a box and goes by id, where only a clear group has one, and loses its tick when it changes. A day is typed as text, and not in the table's grid, so that a wrong line can stay as it was written. A shift's table is in pages of 100, since as one scrolling list it was too wide for a phone.
- proofs/found/ has the proofs that took a long search. Commit what `stet prove` saves there.
- After changing a saved type, run `stet accept`. `stet release` writes a release to out/.

## Putting it online
Stet's pages are experimental, and `stet doc KNOWN.pages` lists their known bugs.

For a hosting service, run `stet release --verify --target x86_64-linux-gnu` and then `stet deploy docker`, which adds a Dockerfile and out/backup. Ship everything in out/, and give it these settings. `stet doc DEPLOY BACKUPS` has the rest.
- HOST=0.0.0.0 serves other machines, and PORT is 8080 by default. HOSTS lists the names that people call it by, separated by commas, such as notes.example.com or a router's nas.lan or nas.fritz.box. The server refuses any other, apart from an address or a local name such as localhost.
- STET_BEHIND_PROXY=https says that a proxy in front of it handles TLS. With no proxy, as on a local network, set it to `none`. Passwords and cookies then travel unencrypted.
- DATA is the folder that it saves in, which has to be on a disk that lasts. After the first start, set DATA_THERE=1, so that it won't start empty if that disk is missing. Back it up with `out/backup --from FOLDER --to NEW_FOLDER`, and never with cp.
- ADMIN_EMAIL and ADMIN_PASSWORD add the first scientist. Use an address that's yours, since its mail can reset the password. If no scientist can sign in, a new address adds another.
- SMTP is the mail relay's HOST:PORT, and SMTP_LOGIN is user:password@HOST if it needs a login. MAIL_FROM is the sender's address, and SITE_URL is where a mail's links lead. Without mail, nobody can be invited.
