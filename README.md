# Papers for the Next Trip

The head teacher of a one-room Andean school travels to the district office only now and then, carrying families' requests for transfers and certificates. Each request needs supporting papers, which take time to get and then expire. This app finds the first trip on which all of a request's papers will be valid, or names the paper to renew.

Parents ask in the app, or the teacher enters a request for them. The teacher lists its papers, plans the trips, prints a packing list for each, and afterward records what was handed in. A family sees only its own requests, and has a folder for the papers that they share. The app is in Spanish and English, and works on a phone.

## Trying it

You need Stet and Node 22.15 or later. This starts the server with an empty school, in a temporary folder:

    DATA=$(mktemp -d) ADMIN_EMAIL=teacher@example.com ADMIN_PASSWORD=papers-for-the-trip stet run

Open http://127.0.0.1:8080/?lang=en, and sign in with that address and password. You're now the head teacher. The days below count from whichever day you try this.

1. Open **Families**, and press **Add a family**. Type "Quispe", and press **Add the family**.
2. Open **Trips**, choose the day one week from today, and press **Add the trip**.
3. Open **Desk**, and press **New request**. Choose the Quispe family, type "Killa" as the child's name, choose **Transfer to another school**, and press **Make the request**.
4. Press **List the papers**, and then **Birth certificate**. Make it ready today and have it expire two weeks from today, and press **Save the papers**. The request now reads "Goes on", with the day of your trip.
5. Open **Trips**, then that trip, and press **Move**. Choose the day three weeks from today. Before anything is saved, the app shows that Killa's request would change.
6. Press **Move the trip**, and open **Desk**. Killa's request is now under "Not on a trip yet", and reads "Renew: Birth certificate".

A parent makes an account with a code that's mailed to them, which `stet run` prints instead. You then put them in their family, under **Families**. A head teacher can make other teachers and head teachers, and any head teacher can demote or disable another.

"Today" is the date at UTC−5, as in Peru, Ecuador and Colombia. A school elsewhere changes one constant in src/calendar.stet.

## What's proved and what's tested

`stet prove` checks the proofs, and `stet test --scripts` runs the tests. A few tests need Chromium, so without that, add `--skip-without-chromium`.

The proofs take Stet's store and sign-in on trust. They mostly say what's true of a call that succeeds, and not that it does succeed. They say nothing of a call that panics. These things are proved:

- **A request gets the right trip.** It's only proposed for the first coming trip on which all of its papers are ready and unexpired. It's only held back if there's no such trip, and it then has a reason, which is a paper to renew, a paper with no date, or no trip. A paper is only named for renewal if all of its versions expire before the day that the request aims for, which NOTES.md defines.
- **A move rechecks every open request.** Each request that the server sends has its trip or its reason by the trips and the folder as they're saved at that moment. A trip's page is sent every request that goes on it.
- **"Was to go on…" isn't gained after the fact.** An open request reads that just if its papers were valid for a past trip that's still unrecorded, and it isn't a latecomer to that trip, as NOTES.md defines. A change of papers never starts that reading.
- **A parent learns nothing of another family** from the reply to any of the twelve calls that they can make on requests and folders. That leaves out how long a reply takes, what the trips and the accounts' names give away, and the refusal at a parent's daily limit. For a new request, it assumes that the id is unused.
- **Every saved change keeps the rules in src/state.stet,** apart from the three below. For example, a parent only makes, corrects or withdraws their own family's requests, and a request is only delivered on a recorded trip for which its papers were valid. A closed request isn't edited until it's reopened, and a history isn't rewritten while its request exists.

Those three rules are only checked as each change is saved. A deleted request's history goes with it, no two trips are on one day, and a parent keeps to the daily limit.

The code has smaller claims too, beside the functions that they're about. These things are only tested:

- The page shows what the server sent, and its previews are right.
- The server accepts what it should, and saves it as it was typed. Recording a trip delivers every request that was handed in, and each change leaves its entry in a history.
- Visitors are refused, parents are refused the teachers' calls, only a head teacher gives out roles, and the calls for accounts give nothing away.
- The server has the village's date, and the right names count as the same or as invisible. The claims take both of those from the code.
- The desk has the right messages and withdrawals, and a recorded trip offers the right requests as overlooked.
- Requests that an earlier release saved are converted correctly.
- The app copes with screens that are out of date, people acting at once, lost replies, crashes and restarts.

## Limits

These limits are about names.
- Each entry in a history keeps its author's role and name, and one from before names were kept shows its account's present name. Nobody can change their name to another parent's in their family, nor a teacher to another teacher's. But two accounts can come to share one by joining or being invited with it, by being put in a family or made a teacher, or by taking one that was given up. So go by the address when you let someone in.
- Look-alike letters from another alphabet, text that's drawn backward, and a few characters that draw as nothing all make a name count as different. With them, a parent can sign as another, two families or folder papers can read the same, and a name can look blank.

These apply to a trip that hasn't been recorded yet.
- Record it before you renew a request's own paper. The new dates replace the old, and if they don't cover that day, the trip neither asks about the request nor offers it as overlooked.
- A request that's withdrawn after the trip's day is left out of its record too, and the desk doesn't say that it may have been handed in. Deleting one that reads "Was to go on…" gives no such warning either.
- A "Withdraw" question that's left open into the trip's day still says that the request won't go.
- Correcting a request's child or kind keeps its papers and its trip, even one that has left.

There are a few others.
- Once today's trip is recorded, and if no other is planned, a paper that expires today isn't named for renewal until tomorrow.
- A teacher's reply takes that request's messages and withdrawal off the desk, even those that came while the reply waited for a signal. They're still on the request's page.
- The app needs a connection, and sends no mail or text message when a request changes.
- No native speaker has reviewed the Spanish.

## Reading the code

NOTES.md has the app's rules. Start at share/papers.stet and share/planner.stet, which finds the trip, and then read src/state.stet, src/access.stet and src/privacy.stet. Most other files in src/ export what the screens in site/src/ call.

The page uses Stet's look, icons, avatar, data table, dialogs, menus and toasts. It leaves out the combobox, since a one-room school's families fit in a phone's own select and a folder's papers in a row of buttons, and tabs, since each screen has its own address. The chart of papers is drawn by hand, as this copy of Stet has no part for charts.

## Putting it online

Stet's pages are experimental, and `stet doc KNOWN.pages` lists their known bugs.

For a hosting service, run `stet release --verify --target x86_64-linux-gnu` and then `stet deploy docker`, which adds a Dockerfile and out/backup. Ship everything in out/, and give it these settings. `stet doc DEPLOY BACKUPS` has the rest.
- HOST=0.0.0.0 serves other machines, and PORT is 8080 by default. HOSTS lists the names that people call it by, separated by commas, such as notes.example.com or a router's nas.lan or nas.fritz.box. The server refuses any other, apart from an address or a local name such as localhost.
- STET_BEHIND_PROXY=https says that a proxy in front of it handles TLS. With no proxy, as on a local network, set it to `none`. Passwords and cookies then travel unencrypted.
- DATA is the folder that it saves in, which has to be on a disk that lasts. After the first start, set DATA_THERE=1, so that it won't start empty if that disk is missing. Back it up with `out/backup --from FOLDER --to NEW_FOLDER`, and never with cp. Do that before each deploy too, since an earlier release may refuse data that a later one has opened.
- ADMIN_EMAIL and ADMIN_PASSWORD add the head teacher. Use an address that's yours, since its mail can reset the password. If no head teacher can sign in, a new address adds another.
- SMTP is the mail relay's HOST:PORT, and SMTP_LOGIN is user:password@HOST if it needs a login. MAIL_FROM is the sender's address, and SITE_URL is where a mail's links lead.
