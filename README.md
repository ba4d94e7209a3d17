# The Missing Footprint

Rangers report the fossil prints that they can see along a trackway. The app draws all the seasons together, works out the animal's usual step, and marks where missing prints would fit. The park's scientist names the prints, says which reports are of the same one, and checks the predictions. There's a field sheet to print, and a spreadsheet of the reports.

    ADMIN_EMAIL=you@example.com ADMIN_PASSWORD=… stet run --watch

That needs Node 22.15 or later. Open http://127.0.0.1:8081 and sign in with those details, which make you the scientist. Add a trackway, and invite rangers from People. `stet run` prints each invitation instead of mailing it. Nobody can join without one, and a scientist can demote or disable any other.

NOTES.md has the rules, and the questions that the brief left open.

## What's proved, and what's tested
`stet prove` proves these for every input:
- In a gap that gets predictions, left and right alternate from one reported print to the other. Each prediction lies inside its gap, where no reported print does.
- A gap gets at most 8 predictions, and only if its average step is within 15% of the usual one. One that fits exactly, with 1 to 8 missing and the right feet, always gets them, unless its ends overlap.
- The usual step is a median of distances between neighboring reported prints of opposite feet, and saving a check of a prediction never changes it. Which of those distances count as single steps is only tested.
- Reports count as one print only if they've been put in the same one, and only the scientist can do that or name a print. A report that's set aside is in no print. That no other report is left out, and where a joined print lies, are only tested.
- Only the scientist changes a trackway or records a check.
- Only a report's own ranger makes, changes or withdraws its measurement, and nobody does while it's named or set aside.
- A report is of a trackway that exists, and of a day that has begun. Working out when a day begins is only tested.

The server checks these on every change, with no proof: a print's reports are all of one foot, every named print has a report, and no two trackways, or prints of one trackway, share a name. The compiler checks that just one function reads the directions to a trackway, and that function takes a signed-in user.

Everything else is only tested, by `stet test --scripts`. That includes what the screens show, the seasons, matching checks to predictions, who may see what, screens that are out of date, people acting at once, lost replies, crashes, and a 600 m trackway on the built server.

## Finding your way
- src/ is the server. records.stet and state.stet have the saved data and its rules, and access.stet says who may do what. rhythm.stet, gaps.stet and trail.stet work out the step and the predictions, neither of which is ever saved.
- site/ is the page, which starts in site/src/app.stet. share/ has what both use.
- The page uses Stet's look, data tables, dialogs, tabs, menus and toasts. The drawing doesn't use extra/zoomable, which enlarges both ways at once. A trackway is long and thin, so it scrolls sideways instead, and the seasons' names stay in view.
- After changing a saved type, run `stet accept`. `stet release` writes a release to out/.

## Putting it online
Stet's pages are experimental, and `stet doc KNOWN.pages` lists their known bugs.

For a hosting service, run `stet release --verify --target x86_64-linux-gnu` and then `stet deploy docker`, which adds a Dockerfile and out/backup. Ship everything in out/, and give it these settings. `stet doc DEPLOY BACKUPS` has the rest.
- HOST=0.0.0.0 serves other machines, and PORT is 8080 by default. HOSTS lists the names that people call it by, separated by commas, such as notes.example.com or a router's nas.lan or nas.fritz.box. The server refuses any other, apart from an address or a local name such as localhost.
- STET_BEHIND_PROXY=https says that a proxy in front of it handles TLS. With no proxy, as on a local network, set it to `none`. Passwords and cookies then travel unencrypted.
- DATA is the folder that it saves in, which has to be on a disk that lasts. After the first start, set DATA_THERE=1, so that it won't start empty if that disk is missing. Back it up with `out/backup --from FOLDER --to NEW_FOLDER`, and never with cp.
- ADMIN_EMAIL and ADMIN_PASSWORD add the first scientist. Use an address that's yours, since its mail can reset the password. If no scientist can sign in, a new address adds another.
- SMTP is the mail relay's HOST:PORT, and SMTP_LOGIN is user:password@HOST if it needs a login. MAIL_FROM is the sender's address, and SITE_URL is where a mail's links lead. Without mail, nobody can be invited.
