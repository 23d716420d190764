# Papers for the Next Trip

A desk for the head teacher of a one-room Andean school, who carries families' requests for transfers and certificates to the district office. It finds the first trip on which all of a request's papers will be valid, or names the paper to renew. It's in Spanish and English, and works on a phone.

- **Parents** ask, see their own requests' trips and papers and their family's folder, and write to the teacher.
- **The teacher** enters requests for families that have no account, lists the papers, and plans the trips. Moving a trip first shows whom it would affect. Each trip has a packing list to print, and afterward the teacher says which requests were handed in. A request that the office sends back stays on that trip's record, and the desk tells of each withdrawal by a parent.
- **Each family has a folder** for the papers that its requests share, which its card under Families leads to. Renewing one adds a version and keeps the others, and first shows whom that would affect. A packing list says which version to carry.
- **"Ask for another like this",** on any request's page, starts a new one in the same family from its child, kind and reason. A teacher's also gets its list of papers, with no dates on those that aren't in the folder. A parent's waits for the teacher to list them.

## Starting it

    ADMIN_EMAIL=you@example.com ADMIN_PASSWORD=… stet run --watch

That needs Node 22.15 or later. Open http://127.0.0.1:8081, and sign in with those to be the head teacher. Add the families, and plan a trip. A parent makes an account with a code that's mailed to them, which `stet run` prints instead, and you then put them in their family, under Families. A head teacher can make other teachers and head teachers, and any head teacher can demote or disable another.

A school that isn't at UTC−5, as in Bolivia, changes one constant in src/calendar.stet. `stet prove` and `stet test --scripts` check the app. A few tests measure the page in Chromium, so without that, add `--skip-without-chromium`.

## Limits

Names:
- Each entry in a history keeps its author's role and name, and one from before names were kept shows its account's present name. Nobody can change their name to another parent's in their family, nor a teacher to another teacher's. But two accounts can come to share one by joining or being invited with it, by being put in a family or made a teacher, or by taking one that was given up. So go by the address when you let someone in.
- Look-alike letters from another alphabet, text that's drawn backward, and a few characters that draw as nothing all make a name count as different. With them, a parent can sign as another, two families or folder papers can read the same, and a name can look blank.

Around a trip that hasn't been recorded yet:
- Record it before you renew a request's own paper. The new dates replace the old, and if they don't cover that day, the trip neither asks about the request nor offers it as overlooked.
- A request that's withdrawn after the trip's day is left out of its record too, and the desk doesn't say that it may have been handed in. Deleting one that reads "Was to go on…" gives no such warning either.
- A "Withdraw" question that's left open into the trip's day still says that the request won't go.
- Correcting a request's child or kind keeps its papers and its trip, even one that has left.

Elsewhere:
- Once today's trip is recorded, and if no other is planned, a paper that expires today isn't named for renewal until tomorrow.
- A teacher's reply takes that request's messages and withdrawal off the desk, even those that came while the reply waited for a signal. They're still on the request's page.

## What's proved

The proofs take Stet's store and sign-in on trust. They say what's true of a call that succeeds, and mostly not that it does succeed. They say nothing of a call that panics.

Some words that the rules use:
- A paper is *valid* on a day if it has a version that's ready and unexpired. A request's own paper has one version, and a folder paper may have several.
- A paper is *pending* on a day if it isn't valid then, and a version will be ready later.
- A request is a *latecomer* to a trip if it was made, reopened or given other papers after that day. A change that leaves it on its past trip only counts for some days, as below.

About which trip a request gets, for any papers, trips and date (share/):
- A request is proposed only for a trip on which all of its papers are valid. That's the first such trip from today on, and a request is held back only if there's none.
- A request reads "Was to go on…" instead just if its papers were valid for a past trip that's still unrecorded, and it isn't a latecomer to that. Of several such trips, it has the first.
- Listing or changing papers never makes a request read "Was to go on…" if it didn't already. If it did, and its papers stay valid for that day, it still reads that. The change itself never moves it to another past trip.
- Of the days between that trip and the change, it becomes a latecomer to just those on which its old papers weren't valid. So however the trips are then recorded, moved or canceled, it doesn't read "Was to go on…" one of those. Of the earlier days, it only loses those up to a trip that would now take it.
- Once its papers are listed, a request that's held back always has a reason: a paper to renew, a paper with no date, or no trip.
- A held request aims for the first coming trip with no paper pending, or failing that, the first such day. It names for renewal just the papers whose versions all expire before then. It waits for just those that aren't valid then and have a version with no ready date.
- The days that are suggested for a new trip are exactly those from today on when all the papers are valid, leaving out today once its trip is recorded. If no version ever expires, none are suggested.
- The version to carry on a day is the valid one that was ready last, or on a tie, the later on the paper's list.

About what the server sends and changes (src/timetable.stet, and the claims on each export):
- Every request that's sent to a screen has its trip or its reason as above, by the trips that are saved at that moment. An open one goes by its family's folder as it is then. A closed one has the papers that it kept.
- Planning, moving or canceling a trip changes that trip as asked, and no other trip and no request. So it rechecks every open request, and leaves the closed ones alone.
- Changing a folder paper changes no other paper. It changes no request either, except that an open one that lists it may become a latecomer.
- A teacher's list of papers is refused if the request's child, kind or reason isn't the one that their page had.
- Asking for another request like one adds one open request to the same family, asked for today, whose history only says that it was made. It changes no other request or history, and no folder. It's refused if the first is gone, or if a parent tries it on another family's.
- If a teacher asks, that new request has the first one's papers in the same order: the same folder papers, and its own by name, with no dates. If a parent asks, it has none.
- Recording a trip changes no request but those that the server is told were handed in. That it delivers all of those is only tested.
- A parent's list and home screen have all of their family's requests, and no others, and so does a family's page.
- A trip's page is sent every request that goes on it or was sent back from it. The teacher's desk is sent every open request, but that each trip's card there has all of its own is only tested.
- A delivered request is only reopened with a reason, and is saved as sent back just if that's the reason.
- An entry that's made ready for a history keeps the role and the name that were saved in it, whatever becomes of the account. That a history is sent those entries, all of them and in order, is only tested.
- A change of name never gives someone a name that counts as another parent's in their family.

About privacy (src/privacy.stet and src/access.stet):
- A parent learns nothing of another family from any of the twelve calls that they can make on requests and folders. They get the same reply or refusal whatever other families there are, whatever is in those families' folders, requests and histories, and whatever the teacher has noted of how to reach their own. For someone who isn't in a family, that goes for every family.
- None of those calls copies anything from another family into the parent's own, given that a new request's id is unused.
- That proof leaves out how long a reply takes, what the trips and the accounts' names give away, the calls for accounts and for teachers, and the refusal at a parent's daily limit. A new call isn't covered until it's added there.
- Apart from the rules below, one function alone can look inside a saved family, folder, request or history. It opens a row for a teacher or for that family's parents, and for nobody else.

About every change that's saved (src/state.stet). The server also checks each of these as it saves:
- A request is delivered only on a trip that was made, on whose day all of its papers were valid, and not before the day that it was asked for. The day of asking is never backdated or changed.
- A request that was sent back keeps that trip's day, and the child and kind that were handed in, for good. It isn't deleted, and is only delivered on a later trip.
- A request that's reopened or given other papers becomes a latecomer to every past trip, and so does an open one when a folder paper that it lists is changed. The one exception is when it already reads "Was to go on…", and the new papers are valid for that trip. It then stays a latecomer to the days that it was, and becomes one to each day since that trip on which the old papers weren't valid.
- A request only lists papers that are in its own family's folder, each once, and none of those is removed while any request lists it.
- A request is withdrawn with its papers as they are then, and delivered with each one's name and the version to carry on its trip.
- A trip isn't recorded before its day, and then never changes.
- No paper or version is saved that expires before it's ready, and no folder paper without a version.
- No family is given a name that counts as another's, and no folder paper that of another in its folder. No child, family, paper or account is given a name that counts as invisible.
- Only a teacher changes the families, the folders, the trips or a list of papers. A parent can only make, correct or withdraw their own family's requests.
- A request never moves to another family, and a family that has requests, parents or papers in its folder isn't removed.
- A delivered or withdrawn request isn't edited until it's reopened, so no change to a folder alters it, and a delivered one isn't deleted.
- A history is never rewritten while its request exists. Only its family and teachers write in it, each from their own account, with the name that it has then and that day's date. A parent's entry is a message, or says that they asked, corrected or withdrew.
- An entry says that a request was made, corrected, given other papers, delivered, withdrawn, reopened or sent back only in the change that does so, and one about a delivery has its trip's day. One about a folder paper is on an open request that lists it, in the change to that paper.

## What's only checked at run time

On every change: that a deleted request's history goes with it, that no two trips are on one day, and that a parent adds at most 200 entries to their family's histories in a day.

## What's only tested

- Which date it is in the village. The claims take that from src/calendar.stet, as the code does.
- That the server accepts what it should, and saves a correction, a list of papers or a folder paper just as it was typed.
- That only a head teacher gives out roles, and that a parent is put in the family that the teacher chose. The proofs go by the roles and families that are saved.
- The previews of a move and of a change to a folder paper, and that each change leaves its one entry in a history, including what one says about a recheck or a request that was left behind. src/timetable.tests runs generated steps against a plain model of trips, requests and folder papers, and scenes cover the rest.
- Which messages and withdrawals are on the teacher's desk, and whose names they have there. Which requests are offered as overlooked.
- Which names count as the same, or as invisible. The rules and the code share `name_key` for that, as does a list of papers for its suggestions.
- That when the server saves a change of papers that are still valid for a request's past trip, the request keeps that very trip. That's proved of the planner, which the server calls. Of the server, it's proved only that no change starts a "Was to go on…", or gains it a later trip as above.
- That the suggested days come in order, with stretches joined where they touch, and that a paper's versions stay in the order of adding.
- That a paper which is moved into the folder keeps its name, its dates and its place.
- That a mailed link still works after a change of language, and that on a phone nothing is cut off where a teacher lets someone in, gives a role or says what was handed in.
- That a request from before there were folders keeps its list. It's converted as it's read, and the rules don't see that.
- That a teacher can't take another teacher's name.
- Which trip a request counts as being on, given where it stands. The packing list and its claim share `Outlook.trip` for that.
- That visitors are refused, that parents are refused the teachers' exports, and that the exports for accounts give nothing away.
- Everything on the page, including that it records a trip just as the teacher answered, and that it passes the right papers and date when it asks the planner for a preview, for the days of a new trip or for the version to carry, that a packing list counts a folder paper once, and that it shows a half-typed list to no other account.
- Screens that are out of date, people acting at once, lost replies, crashes and restarts.

No native speaker has reviewed the Spanish. The app needs a connection, and sends no mail or text message when a request changes.

## Reading the code

NOTES.md has the rules and the open questions. Start at share/papers.stet and share/planner.stet, which finds the trip, and then read src/state.stet, src/access.stet and src/privacy.stet. Most other files in src/ export what the screens in site/src/ call. Each screen keeps its English in a table at its top, and the Spanish is in site/catalogs/es.json.

The page uses Stet's look, icons, avatar, data table, dialogs, menus and toasts. It leaves out the combobox, since a one-room school's families fit in a phone's own select and a folder's papers in a row of buttons, and tabs, since each screen has its own address. The chart of papers is drawn by hand, as this copy of Stet has no part for charts.

## Putting it online
Stet's pages are experimental, and `stet doc KNOWN.pages` lists their known bugs.

For a hosting service, run `stet release --verify --target x86_64-linux-gnu` and then `stet deploy docker`, which adds a Dockerfile and out/backup. Ship everything in out/, and give it these settings. `stet doc DEPLOY BACKUPS` has the rest.
- HOST=0.0.0.0 serves other machines, and PORT is 8080 by default. HOSTS lists the names that people call it by, separated by commas, such as notes.example.com or a router's nas.lan or nas.fritz.box. The server refuses any other, apart from an address or a local name such as localhost.
- STET_BEHIND_PROXY=https says that a proxy in front of it handles TLS. With no proxy, as on a local network, set it to `none`. Passwords and cookies then travel unencrypted.
- DATA is the folder that it saves in, which has to be on a disk that lasts. After the first start, set DATA_THERE=1, so that it won't start empty if that disk is missing. Back it up with `out/backup --from FOLDER --to NEW_FOLDER`, and never with cp.
- ADMIN_EMAIL and ADMIN_PASSWORD add the head teacher. Use an address that's yours, since its mail can reset the password. If no head teacher can sign in, a new address adds another.
- SMTP is the mail relay's HOST:PORT, and SMTP_LOGIN is user:password@HOST if it needs a login. MAIL_FROM is the sender's address, and SITE_URL is where a mail's links lead.
