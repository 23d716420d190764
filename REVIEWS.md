# Reviews

## 2027-01-08, of 76a8d7f

Three bugs, all in how a name or an address is checked or shown. No request was proposed for a wrong trip, no data was lost, and no call gave a parent another family's data.

### What I tried
- **The built server:** 300 random requests against a separate model, before and after three moves. Another family's parent and a visitor. The same call eight times at once, and three recordings of one trip at once. A kill during writes, and then every call again. Data from before there were folders. The daily limit. With 3,300 requests, the desk opened in about a second.
- **Chromium:** the preview and the suggested days of 90 held requests against that model, February 30 typed into a date, printing in dark mode, and the teacher's screens at 360 pixels wide.
- **Scenes:** asking for another while offline, with lost replies, twice, and after a reload or Back. A list that changes while it's being edited. Losing a role or a family with a page open. Invitations from below one's rank. The years 27 and 9999. Odd characters in names, and the gaps that README.md and NOTES.md name.

### Bugs
Days are in March 2027.

**1. One parent can still act under another's name.**
- Input: "rosa" and "juan" are parents in one family. Under Your account, Juan changes his name to `rosa` followed by U+FFFC, which draws as nothing. He writes a message on a request, or withdraws it. `rosa` with U+FFF9 works too, and so does U+202E followed by `asor`, which is drawn backward.
- Right: the change is refused, as "ROSA " is. NOTES.md says that nobody can change their name to one that reads the same as another parent's in their family, and that nobody writes under another's name. These aren't among the ways to share a name that README.md gave.
- Seen: all three are accepted. In Chromium, each of his messages is signed "Parent: rosa", just as hers is, and a signature never changes. The desk gives that name for the withdrawal too.

**2. On a phone, a stranger's address looks the same as a parent's when the teacher lets them in.**
- Input: two people join as "Rosa Quispe", with `rosa.quispe.huamani.condori1985@gmail.com` and `rosa.quispe.huamani.condori1985@gmail.example`. The teacher opens Families on a screen that's 360 pixels wide.
- Right: each address can be read in full. It's all that tells them apart, and the page says "Make sure that the address is really theirs. They'll see all of that family's requests." README.md says that the app works on a phone.
- Seen: both rows read "Rosa Quispe", "rosa.quispe.huamani.condori1985@gmail…". Accounts and invitations, where roles are given, cuts addresses shorter still. There `maria.mamani.condori@gmail.com` and `maria.mamani.condori@gmail.com.correo.example` both read "maria.mamani.condori@gmail.c…".

**3. A name that can't be seen is still accepted, and doesn't count as the same as another.**
- Input: a parent asks for a request, or for another like one, with U+FFFC alone as the child's name. U+FFF9 and U+2800 are accepted too. Or, with a family "Quispe" and a folder paper "Mother's ID", the teacher adds each again with U+FFFC at its end.
- Right: each is refused, as with a soft hyphen. NOTES.md refuses a name of only invisible characters, and says that they don't make a family's or a folder paper's name different.
- Seen: all are saved. With U+FFFC or U+FFF9, the request's row on the desk has no name and no link that can be seen.

### For the owner to decide
- **A request can read "Was to go on…" of a trip from before it got its papers.** Trips on the 5th and 12th are unrecorded, and another is planned for the 18th. Inti's only paper was valid from the 1st to the 8th. On the 15th the teacher replaces it with one that's valid all month, and then records the 5th, with Inti's not handed in. It now reads "Was to go on" the 12th, and is missing from the 18th's list. With those two steps in the other order, it gets the 18th. NOTES.md has it both ways: no family reads that of a request that only got its papers after that day, but a change doesn't count if the papers stay valid for the 5th.
- **Two requests for one child and kind can't be told apart when a trip is recorded.** With two of "Other paperwork" for different reasons, "Back from the office?" asks the same question twice, with no reason or family. Only their order matches the packing list below. "Did you hand in any of these too?" has no such list, and no link. The wrong one can be marked delivered, and asking for another makes such pairs easy to have.
- **Renewing a request's own paper before its trip is recorded loses the delivery.** A paper is valid from the 1st to the 6th, and its request was to go on the 5th. On the 8th the teacher gives it new dates, from the 7th. The request is proposed for the 18th, and the trip of the 5th neither asks about it nor offers it as overlooked. The earlier dates are kept nowhere. That follows NOTES.md, but it may already have been handed in.
- **Correcting the child and kind keeps the papers and the trip, even a past one.** On the 6th, Killa's certificate is corrected to Inti's transfer, and that reads "Was to go on" the 5th.
- **On the day of a recorded trip, a paper that expires that day isn't named for renewal** if no later trip is planned. The family reads "Waiting for a trip to be planned", though no trip that can still be planned would work. It lasts until midnight.
- **Letters from another alphabet also let a parent sign as another,** as README.md says. "rosa" with a Cyrillic "а" is accepted. So is a second account that joins with the same name, which is what bug 2 relies on.

## 2027-01-08, of e9035a1

A second look at the same code, so the three bugs above still stand. It found three more, all on the page. No request was proposed for a wrong trip, no data was lost, and no family was shown another's.

### What I tried
- **Chromium, against the built server:** joining, invitations and mailed links. Both sides' screens in Spanish at 360 pixels wide. Searching and sorting the table of requests. A packing list printed to ten pages. Double taps on buttons that shift. A half-typed date, also after a reload. One dialog's typing, and then another dialog. Another teacher's change under an open list, renewal or choice of family. A move before its preview has come. Far time zones, and Back after signing out.
- **The built server:** a mail relay that's down until after a restart, with bad addresses among good ones. Old links after a change of password, a new invitation or disabling. A restart with the first head teacher disabled. Data that's cut short, missing, behind a link or in use.
- **Scenes:** a question left open overnight, a reply that arrives late, withdrawing and deleting after a trip's day, and 3,200 random steps on five screens.
- **Not tried:** out/backup and the Dockerfile. `stet release` passes, but `stet deploy docker` needs an extra tool that wasn't installed.

### Bugs
Days are in March 2027.

**1. Changing the language on a mailed link's page breaks the link, and says that it has expired.**
- Input: the teacher invites Rosa. She opens the link in a browser that's set to English or Quechua, so "Choose a password" is in English. She presses "Español", types a password, and presses "Guardar la contraseña".
- Right: her password is set. The link is new and unused, and its mail says that it lasts a week.
- Seen: "Este enlace ya se usó o venció" (it has been used or has expired). "Pedir otro enlace" then sends no mail, and tells her to ask for another invitation if hers has expired. Opening the mail's link again works, but nothing says so. A link for a forgotten password fails in the same way.

**2. A request can be withdrawn on its trip's day with the promise that it won't go.**
- Input: Killa's request goes on the 2nd. On the 1st, Rosa presses "Withdraw" and puts the phone away without answering. At noon on the 2nd she picks it up, with a good connection, and presses "Withdraw it".
- Right: she's first told "It may already have been handed in on March 2, 2027". NOTES.md says that from the day of its trip, whoever withdraws a request is warned of that.
- Seen: the question still says "It won't go on any trip", and the request is withdrawn with no warning.

**3. A list suggests typing a paper that's in the folder, if its capitals or spaces differ.**
- Input: the folder has "Birth Certificate", and "Report card " with a space at its end, as a phone's keyboard leaves. The teacher presses "List the papers" on a transfer.
- Right: each is offered only from the folder. NOTES.md says that a list doesn't suggest a usual paper whose name is in the folder, and that capitals and extra spaces don't make a folder paper's name different.
- Seen: each has two buttons, which for the report card read exactly alike. The suggested one adds a paper with no dates, so the family reads "Waiting for: Birth certificate" while the folder has a valid one. "Move to the folder" is then refused, since the folder "already has a paper with that name".

### For the owner to decide
- **A reply can take a withdrawal off the desk before the teacher has seen it.** With no signal, the teacher sends "I'll take it on Friday". Rosa has just written "Don't take it" and withdrawn the request. The signal returns ten seconds later, and the reply is saved after both. The desk then has neither her message nor her withdrawal, and only the request's own page shows them. That follows NOTES.md, but a printed list still has the request.
- **A request that's withdrawn after its trip's day drops out of that trip's record.** It was to go on the 5th, and Rosa withdraws it on the 7th. The desk only says to take it off any printed list. Recording the trip doesn't ask about it or offer it as overlooked, and the trip then reads "No request was handed in". Rosa is warned that it may have gone, but the teacher isn't.
- **Deleting a request that reads "Was to go on…" has no such warning either,** though withdrawing it does, and a deletion can't be undone.
