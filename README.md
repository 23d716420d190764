# Papers for the Next Trip

A desk for the head teacher of a one-room Andean school, who carries families' requests for transfers and certificates to the district office. It finds the first trip on which all of a request's papers will be valid, or names the paper to renew. It's in Spanish and English, and works on a phone.

- **Parents** ask, see their own requests' trips and papers, and write to the teacher.
- **The teacher** enters requests for families that have no account, lists the papers, and plans the trips. Moving a trip first shows whom it would affect. Each trip has a packing list to print, and afterward the teacher ticks off what was handed in.

## Starting it

    ADMIN_EMAIL=you@example.com ADMIN_PASSWORD=… stet run --watch

That needs Node 22.15 or later. Open http://127.0.0.1:8081, and sign in with those to be the head teacher. Add the families, and plan a trip. A parent makes an account with a code that's mailed to them, which `stet run` prints instead, and you then put them in their family, under Families. A head teacher can make other teachers and head teachers, and any head teacher can demote or disable another.

`stet prove` and `stet test --scripts` check it.

## What's proved

For any papers, trips and date (share/):
- A request is proposed only for a trip on which every one of its papers is ready and unexpired. That's the first such trip from today on, and a request is held back only if there's none. The exception is one whose papers were valid on a past trip that the teacher has yet to record, which may wait for that instead.
- Once its papers are listed, a request that's held back always has a reason: a paper to renew, a paper with no date, or no trip. The papers that aren't named are valid on the day that it's aiming for. One that's named for renewal expires before every trip that the dated papers are ready for.

For every mutation (src/state.stet):
- A request is delivered only on a trip that was made, and on whose day all of its papers were valid. A trip isn't recorded before its day, and then never changes.
- Only a teacher changes the families, the trips or a list of papers. A parent can only make, correct or withdraw their own family's requests.
- A request never moves to another family, and a family that has requests or parents isn't removed.
- A delivered or withdrawn request isn't edited until it's reopened, and a delivered one isn't deleted.
- A history is never rewritten while its request exists. Only its family and teachers write in it, each from their own account.

About privacy (src/access.stet):
- Apart from those rules, one function alone can look inside a saved family, request or history. It opens a row for a teacher or for that family's parents, and for nobody else.

## What's only tested

- That the planner is given the right trips and the village's date, and so that moving a trip rechecks every open request. No proposal is saved, and each is worked out afresh when it's read.
- That each query asks that function as the person who is signed in, and that a family learns nothing of another's requests from a count, a refusal or any other reply.
- That the mutations accept what they should, the preview of a move, and what's written in a history. That a deleted request's history goes with it is checked on every change.
- Everything on the page, including the days on which it says that a new trip would work.
- Screens that are out of date, people acting at once, lost replies, crashes and restarts.

No native speaker has reviewed the Spanish. The app needs a connection, and sends no mail or text message when a request changes.

## Reading the code

NOTES.md has the rules and the open questions. Start at share/planner.stet, which finds the trip, and then read src/state.stet and src/access.stet. Most other files in src/ export what the screens in site/src/ call. Each screen keeps its English in a table at its top, and the Spanish is in site/catalogs/es.json.

The page uses Stet's look, icons, avatar, data table, dialogs, menus and toasts. It leaves out the combobox, since a one-room school's families fit in a phone's own select, and tabs, since each screen has its own address. The chart of papers is drawn by hand, as this copy of Stet has no part for charts.

## Putting it online
Stet's pages are experimental, and `stet doc KNOWN.pages` lists their known bugs.

For a hosting service, run `stet release --verify --target x86_64-linux-gnu` and then `stet deploy docker`, which adds a Dockerfile and out/backup. Ship everything in out/, and give it these settings. `stet doc DEPLOY BACKUPS` has the rest.
- HOST=0.0.0.0 serves other machines, and PORT is 8080 by default. HOSTS lists the names that people call it by, separated by commas, such as notes.example.com or a router's nas.lan or nas.fritz.box. The server refuses any other, apart from an address or a local name such as localhost.
- STET_BEHIND_PROXY=https says that a proxy in front of it handles TLS. With no proxy, as on a local network, set it to `none`. Passwords and cookies then travel unencrypted.
- DATA is the folder that it saves in, which has to be on a disk that lasts. After the first start, set DATA_THERE=1, so that it won't start empty if that disk is missing. Back it up with `out/backup --from FOLDER --to NEW_FOLDER`, and never with cp.
- ADMIN_EMAIL and ADMIN_PASSWORD add the head teacher. Use an address that's yours, since its mail can reset the password. If no head teacher can sign in, a new address adds another.
- SMTP is the mail relay's HOST:PORT, and SMTP_LOGIN is user:password@HOST if it needs a login. MAIL_FROM is the sender's address, and SITE_URL is where a mail's links lead.
