# Notes

## Open questions
None.

## Rules that always hold

### Who may see and do what
- A **visitor**, or someone who isn't in a family yet, sees no family, folder, request or trip.
- Only a teacher says that a parent belongs to a family. Anyone can make an account.
- A **parent** sees their own family's requests, the days of the planned trips, and whether today's has been recorded. They learn nothing about another family's requests, and aren't sent the teacher's note of how to reach their own.
- A parent can read their own family's folder. A family never sees another family's folder, and its requests never list a paper from one.
- A parent can ask for something for their own family, correct it until its papers are listed, withdraw it until it's delivered, and write messages on it.
- Only a **teacher** lists papers, plans, moves, cancels and records trips, keeps the families and their folders, and reopens or deletes a request. A teacher sees every request, and can enter one for any family, even one that has no account.
- The **head teacher** is a teacher who also gives out roles.
- A mailed link that's unused and unexpired sets the password, in either language, however often that's changed. It works once, and its secret is in no address that the server is sent.
- Wherever a teacher lets someone in, gives a role or says what was handed in, nothing that they're shown to decide by is cut off, even on a phone that's 360 pixels wide.

### Trips and papers
- A request is proposed for a trip only if every one of its papers is ready and unexpired on that day.
- It's proposed for the first such trip, and never for one whose day has passed.
- A paper is good on the day that it's ready, and on the day that it expires, which is the last day on which the office accepts it.
- A folder paper has one or more versions, and is valid on a day if some version is. A request's own paper counts as having one.
- Every open request goes by its folder papers as they are now, and is proposed only for a day on which each has a valid version.
- A request whose papers haven't been listed isn't proposed for any trip.
- If no trip works, the app says what's in the way: the papers to renew, the papers that have no date yet, or that no trip is planned.
- Nobody is told to renew a paper unless every version of it expires before the day that the request aims for.
- Planning, moving or canceling a trip rechecks every request that's still open, and leaves the delivered ones alone.
- A request is delivered only on a trip that has been made, and on whose day all of its papers were valid. That's never a trip from before the request was made, and a request is never backdated.
- A request that was sent back stays on that trip's record, so it can't be deleted. It's never delivered on that trip again, or on an earlier one.
- No family reads "Was to go on…" of a request whose papers were first listed after that day, or that was reopened after it.
- No change of papers gets a request a "Was to go on…" for a later trip that had already left, on whose day its old papers weren't valid. Changes that were saved before the app kept those days are the exception.
- A change of papers never by itself moves a request from one past trip to an earlier one.
- A list of papers is saved only for the child, kind and reason that the teacher saw.
- No paper or version can expire before it's ready.
- The days that are suggested for a new trip are just those on which all of the request's papers would be valid, from today on, or from tomorrow once today's trip is recorded.
- A trip isn't recorded as made before its day. Once it's recorded, it never changes.
- A delivered or withdrawn request isn't edited unless a teacher reopens it, though it still takes messages.
- No change to a folder alters a delivered or withdrawn request. A delivered one keeps each paper's name and the version that was to be carried on its trip, and a withdrawn one keeps its papers as they were. Once reopened, either follows the folder again.
- A request lists a folder paper at most once. That paper isn't removed while any request lists it, even a closed one.
- A request never moves to another family, and a family that has requests, parents or papers in its folder isn't removed.
- Asking for another request like one never changes the request that it starts from, or the folder.
- That new request is in the same family, and gets its trip or its reason like any other.
- A request's history is never rewritten, and each entry has its author's own account, name and role. Two accounts' names can still read the same (README.md, Limits). It only tells of what happened, and a parent's entry only of what a parent can do.
- A new entry's signature never changes.
- No two families have names that count as the same, and nor do two papers in one folder.

## Other rules that a user would notice
- "Today" is the date in Peru, Ecuador and Colombia (UTC−5).
- There's at most one trip on a day. The preview of a move onto another trip's day, even a recorded one, says so and lists nothing.
- A list of papers that's being typed stays on that device, for that teacher, until it's saved or canceled, even if they sign out. No other account is shown it.
- With no ready date a paper isn't ready, and with no expiry date it never expires.
- A paper is pending on a day if it isn't valid then, and a version has a later ready date. A held request aims for the first coming trip with no paper pending, or failing that, the first such day from today. It waits for each paper that isn't valid then and has a version with no ready date.
- The days that are suggested for a new trip can be several stretches, and the last may have no end. None are suggested if no version of any of the papers expires.
- Renewing a folder paper adds a version and keeps the others. A version can be corrected, or removed unless it's the only one. An open request's chart shows each version.
- Before a change to a folder paper's name or versions is saved, the teacher is shown each open request that would get another trip or reason. That preview, and a move's, name each child and kind. Renaming a paper gives another reason to a request that names it. Other dates for a paper that has to be renewed either way don't, and nor does another trip to aim for.
- Each open request that lists the paper then gets one history entry, with the paper's name as it's saved. Saving a paper unchanged writes none.
- On an open request, a teacher can move one of its own papers into the folder, where it keeps its place on the list. That's a change of the request's papers, for its history and for the rule for latecomers. It's refused if the folder has a paper of that name. No paper gets into a folder by itself, and a request's own paper may have the name of one that's there.
- A list of papers offers each folder paper that isn't on it yet, and doesn't suggest typing a usual paper whose name is in the folder or on the list. That's its name in the page's language, compared as a folder's papers are.
- A trip's list gives the dates of the version to carry: of those valid that day, the one that was ready last, or on a tie, added last. A folder paper is shown under each request that needs it, and counts once in the total.
- Whoever can ask for a family can ask for another like any of its requests, open or closed. The form starts with that one's child, kind and reason. It's refused as any new request is, and also if the first has been deleted.
- The new request is open and asked for today, and its history only says that it was made. From then on, the two share only their folder papers.
- If a teacher asks, it gets the first one's list as that is when the form is sent, in the same order. A folder paper is still that paper, as the folder has it now, even if the first is closed. A paper of its own keeps its name, and has no dates. If such a name counts as invisible, the request is refused until that's corrected.
- If a parent asks, it gets no list, and waits for the teacher to make one. They could have changed the kind, and been promised a trip with the wrong papers.
- If a teacher corrects a request's child or kind, it keeps its papers and its trip, even a past one.
- A trip can't be planned for a day that has passed. It can be moved to one only if the teacher says that they already went.
- Once a trip's day has passed, and until the teacher records, moves or cancels it, however long that takes, each open request whose papers were valid that day reads "Was to go on…", unless it's a latecomer. Of several such trips, it has the first. It isn't proposed for another trip, and nobody is told to renew its papers. Each later trip's packing list warns of that.
- A request is a latecomer to a trip if it was made or reopened, or its papers were listed or changed, after that day. A change to a folder paper's name or versions is a change of papers for each open request that lists it. It gets the next trip that works, or its reason. Nothing counts that was done before the app kept these days.
- A change of papers leaves a request on its past trip if it already reads "Was to go on…" and its papers stay valid for that day. It's then only a latecomer to the days that it already was, to each later day before that of the change on which its old papers weren't valid, and to each earlier trip that would now take it, with the days before that.
- A trip is recorded only once the teacher has said, of each of its requests, whether it was handed in. No answer is filled in for them.
- Each of those questions gives the request's child, kind, family, day of asking and whole reason. So does each row that offers one as overlooked, which also links to it.
- If the office accepts a paper that had expired, the teacher has to correct its dates before that delivery can be recorded. If that makes the request a latecomer, it's added as overlooked.
- A request that wasn't handed in stays open, and gets the next trip that works. If it was only overlooked, it can be added to the recorded trip later, even as a latecomer. It has to be still open, made by that day, and have papers whose present dates are valid for it.
- To reopen a delivered request, the teacher says whether the office sent it back or it was marked by mistake. Neither is chosen for them. A withdrawn request needs no reason.
- If it was sent back, its history says so. Its trip still counts it as handed in, and lists it as "Sent back", with the child and kind that it had then. If it was a mistake, it leaves that trip's list, and is offered there as overlooked.
- Whoever presses "Withdraw" on or after the day of a request's trip is warned that it may already have been handed in. A question that was opened before that day keeps its words.
- A teacher can delete a request that isn't delivered and was never sent back, with its history, as when it was entered under the wrong family.
- Capitals, extra spaces and the invisible characters that Unicode says to ignore don't make a family's or a folder paper's name different. Accents do, and so does any other character, even one that draws as nothing.
- The name of a child, a family, a paper or an account that's new or changed is refused if it has only spaces and those ignored characters. One that was saved earlier stays until it's corrected.
- A parent can make 200 changes in a day, counting requests, corrections, withdrawals and messages. A teacher has no limit, and there's none on a family's total.
- An account is in at most one family. While a teacher is choosing it, its whole name is written below the choice.
- A history's entry is signed "Teacher" or "Parent", as its author was then, followed by the name that they had then. The desk shows that name too. An entry from before names were kept has the name that its account has now.
- Nobody can change their name to one that counts as another parent's in their family, and a teacher can't change theirs to another teacher's. Names are compared as families' are. A teacher who is in a family counts as both, and invited and disabled accounts count too.
- Each of a family's messages stays on the teacher's desk until a teacher writes back on that request, or for 30 days.
- Each withdrawal by a parent is on the desk, with the child, kind, day and who withdrew. It stays for 30 days, or until a teacher's next message on that request is saved, or they reopen or delete it, whether or not they've seen it. A teacher's own withdrawal isn't shown.
