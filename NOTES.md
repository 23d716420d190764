# Notes

## Open questions
Each has the answer that the app goes by today.

- **With two past trips unrecorded, may a change of papers move a request to the earlier one?** It may. If it reads "Was to go on" the 5th, and its new papers would do for the 2nd as well, the change doesn't count, so it then reads "Was to go on" the 2nd. It was never on that packing list. The alternative is to keep it on the 5th.
- **Should an invisible name be refused for a family, a paper or an account too?** It isn't. Only a child's name is, since that's the link to a request.

## Rules that always hold

### Who may see and do what
- A **visitor**, or someone who isn't in a family yet, sees no family, request or trip.
- Only a teacher says that a parent belongs to a family. Anyone can make an account.
- A **parent** sees their own family's requests, the days of the planned trips, and whether today's has been recorded. They learn nothing about another family's requests, and aren't sent the teacher's note of how to reach their own.
- A parent can ask for something for their own family, correct it until its papers are listed, withdraw it until it's delivered, and write messages on it.
- Only a **teacher** lists papers, plans, moves, cancels and records trips, keeps the families, and reopens or deletes a request. A teacher sees every request, and can enter one for any family, even one that has no account.
- The **head teacher** is a teacher who also gives out roles.

### Trips and papers
- A request is proposed for a trip only if every one of its papers is ready and unexpired on that day.
- It's proposed for the first such trip, and never for one whose day has passed.
- A paper is good on the day that it's ready, and on the day that it expires, which is the last day on which the office accepts it.
- A request whose papers haven't been listed isn't proposed for any trip.
- If no trip works, the app says what's in the way: the papers to renew, the papers that have no date yet, or that no trip is planned.
- Nobody is told to renew a paper that would last until the first trip that the others are ready for.
- Planning, moving or canceling a trip rechecks every request that's still open, and leaves the delivered ones alone.
- A request is delivered only on a trip that has been made, and on whose day all of its papers were valid. That's never a trip from before the request was made, and a request is never backdated.
- A request that was sent back stays on that trip's record, so it can't be deleted. It's never delivered on that trip again, or on an earlier one.
- No family reads "Was to go on…" of a request that only got its papers, or was reopened, after that day.
- A list of papers is saved only for the child, kind and reason that the teacher saw.
- A paper can't expire before it's ready.
- The days that are suggested for a new trip are just those on which all of the request's papers would be valid, from today on, or from tomorrow once today's trip is recorded.
- A trip isn't recorded as made before its day. Once it's recorded, it never changes.
- A delivered or withdrawn request isn't edited unless a teacher reopens it, though it still takes messages.
- A request never moves to another family, and a family that has requests or parents isn't removed.
- A request's history is never rewritten, and nobody writes in it under another's name, from another's account or in another role. (README.md says how two accounts can still come to share a name.) It only tells of what happened, and a parent's entry only of what a parent can do.
- A new entry's signature never changes.
- No two families have the same name.

## Other rules that a user would notice
- "Today" is the date in Peru, Ecuador and Colombia (UTC−5).
- There's at most one trip on a day. The preview of a move onto another trip's day, even a recorded one, says so and lists nothing.
- A list of papers that's being typed stays on that device, for that teacher, until it's saved or canceled, even if they sign out. No other account is shown it.
- With no ready date a paper isn't ready, and with no expiry date it never expires.
- If a teacher corrects a request's child or kind, it keeps its papers and its trip.
- A trip can't be planned for a day that has passed. It can be moved to one only if the teacher says that they already went.
- Once a trip's day has passed, and until the teacher records, moves or cancels it, however long that takes, each open request whose papers were valid that day reads "Was to go on…", unless it's a latecomer. Of several such trips, it has the first. It isn't proposed for another trip, and nobody is told to renew its papers. Each later trip's packing list warns of that.
- A request is a latecomer to a trip if it was made or reopened, or its papers were listed or changed, after that day. It gets the next trip that works, or its reason. A change doesn't count if the request already reads "Was to go on…" and its papers stay valid for that day. Nor does anything that was done before the app kept these days.
- A trip is recorded only once the teacher has said, of each of its requests, whether it was handed in. No answer is filled in for them.
- If the office accepts a paper that had expired, the teacher has to correct its dates before that delivery can be recorded. If that makes the request a latecomer, it's added as overlooked.
- A request that wasn't handed in stays open, and gets the next trip that works. If it was only overlooked, it can be added to the recorded trip later, even as a latecomer, unless it was made after that day.
- To reopen a delivered request, the teacher says whether the office sent it back or it was marked by mistake. Neither is chosen for them. A withdrawn request needs no reason.
- If it was sent back, its history says so. Its trip still counts it as handed in, and lists it as "Sent back", with the child and kind that it had then. If it was a mistake, it leaves that trip's list, and is offered there as overlooked.
- From the day of its trip, whoever withdraws a request is warned that it may already have been handed in.
- A teacher can delete a request that isn't delivered and was never sent back, with its history, as when it was entered under the wrong family.
- Capitals, extra spaces and invisible characters don't make a family's name different, but accents do.
- A child's name that's new or corrected is refused if it has only spaces and invisible characters. One that was saved earlier stays until it's corrected.
- A parent can make 200 changes in a day, counting requests, corrections, withdrawals and messages. A teacher has no limit, and there's none on a family's total.
- An account is in at most one family.
- A history's entry is signed "Teacher" or "Parent", as its author was then, followed by the name that they had then. The desk shows that name too. An entry from before names were kept has the name that its account has now.
- Nobody can change their name to one that reads the same as another parent's in their family, and a teacher can't change theirs to another teacher's. Names are compared as families' are. A teacher who is in a family counts as both, and invited and disabled accounts count too.
- Each of a family's messages stays on the teacher's desk until a teacher writes back on that request, or for 30 days.
- Each withdrawal by a parent is on the desk, with the child, kind, day and who withdrew. It stays for 30 days, or until a teacher next writes a message on that request, reopens it or deletes it. A teacher's own withdrawal isn't shown.
