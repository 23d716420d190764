# Notes

## Rules that always hold

### Who may see and do what
- A **visitor**, or someone who isn't in a family yet, sees no family, folder, request or trip. Anyone can make an account, and only a teacher puts it in a family. An account is in at most one.
- A **parent** sees their own family's requests and folder, the days of the planned trips, and whether today's has been recorded. They learn nothing about another family's requests or folder, and aren't sent the teacher's note of how to reach their own.
- A parent can ask for something for their own family, correct it until its papers are listed, withdraw it until it's delivered, and write messages on it.
- Only a **teacher** lists papers, plans, moves, cancels and records trips, keeps the families and their folders, and reopens or deletes a request. A teacher sees every request, and can enter one for any family, even one that has no account. A **head teacher** is a teacher who also gives out roles.
- A mailed link that's unused and unexpired sets the password, in either language, however often that's changed. It works once, and its secret is in no address that the server is sent.
- Wherever a teacher lets someone in, gives a role or says what was handed in, nothing that they're shown to decide by is cut off, even on a phone that's 360 pixels wide.

### Which trip a request gets
- A paper is *valid* on a day if one of its versions is ready and unexpired, which includes the day that it's ready and the day that it expires. With no ready date a version isn't ready, and with no expiry date it never expires. None can expire before it's ready. A request's own paper has one version, and a folder paper has one or more.
- A request is proposed for the first trip from today on for which all of its papers are valid, and for none until they're listed. Every open request goes by the trips and its folder papers as they are now, so a change to either rechecks it.
- If no trip works, the app names the papers to renew or those that have no date yet, or says that no trip is planned. Nobody is told to renew a paper unless every version of it expires before the day that the request aims for.
- The days that are suggested for a new trip are just those on which all of the request's papers would be valid, from today on, or from tomorrow once today's trip is recorded.
- A list of papers is saved only for the child, kind and reason that the teacher saw.

### Latecomers
Once a trip's day has passed, and until it's recorded, moved or canceled, each open request whose papers were valid that day reads "Was to go on…", unless it's a *latecomer* to that trip. Of several such trips, it has the first. It isn't proposed for another, and nobody is told to renew its papers. A latecomer gets the next trip that works, or its reason.
- A request is a latecomer to every day before it was made, reopened or given other papers. Listing them counts, and so do moving one into the folder and changing the name or versions of a folder paper that it lists.
- The one exception is a change of papers while it already reads "Was to go on…", if they stay valid for that day. It keeps that trip, and stays a latecomer to the days that it was. It becomes one to each earlier trip that would now take it, with the days before that, and to each day between its trip and the change on which its old papers weren't valid.
- So no change of papers starts a "Was to go on…", moves it to an earlier trip, or gains it a later one that the old papers had missed. Changes that were saved before the app kept these days are left out of this rule.

### Deliveries and closed requests
- There's at most one trip on a day. A trip isn't recorded before its day, and once it's recorded, it never changes.
- A request is delivered only on a recorded trip on whose day all of its papers were valid. That's never a trip from before the request was made, and a request is never backdated.
- A request that was sent back stays on that trip's record, so it can't be deleted. It's never delivered on that trip again, or on an earlier one.
- A delivered or withdrawn request takes messages, but nothing else alters it until a teacher reopens it, not even a change to the trips or the folder. A delivered one keeps each paper's name and the version that was to be carried, and a withdrawn one keeps its papers as they were.

### Families, folders and histories
- A request never moves to another family, and a family that has requests, parents or papers in its folder isn't removed.
- A request only lists folder papers of its own family, each at most once. Such a paper isn't removed while any request lists it, even a closed one.
- A request's history is never rewritten. It only tells of what happened, and a parent's entry only of what a parent can do.
- Each entry has its author's own account, and is signed "Teacher" or "Parent" with their name, both as they were then. That signature never changes, except as README.md's limits say.

### Names
Two names *count as the same* if they differ only in capitals, extra spaces, or the invisible characters that Unicode says to ignore. An accent makes a name different.
- No two families have names that count as the same, and nor do two papers in one folder. A request's own paper may have the name of one that's there.
- Nobody can change their name to that of another parent in their family, and a teacher can't change theirs to another teacher's. A teacher who is in a family counts as both, and invited and disabled accounts count too.
- A new or changed name of a child, a family, a paper or an account is refused if it has only spaces and those ignored characters. One that was saved earlier stays until it's corrected.

### Asking for another
Whoever can ask for a family can ask for another like any of its requests, open or closed, unless that one has been deleted. The form starts with its child, kind and reason.
- The new request is open, in the same family and asked for today, and its history only says that it was made. Asking changes neither the first request nor the folder, and from then on the two requests share only their folder papers.
- If a teacher asks, it gets the first one's list as that is when the form is sent, in the same order. A folder paper is as the folder has it now, and a paper of its own keeps its name and has no dates. If such a name is invisible, the request is refused until that's corrected.
- If a parent asks, it gets no list. They could have changed the kind, and been promised a trip with the wrong papers.

## Other rules that a user would notice

### Planning
- A paper is *pending* on a day if it isn't valid then, and a version has a later ready date. A held request *aims for* the first coming trip with no paper pending, or failing that, the first such day from today. It waits for each paper that isn't valid then and has a version with no ready date.
- The days that are suggested for a new trip can be several stretches, and the last may have no end. None are suggested if no version of any of the papers expires.
- A trip can't be planned for a day that has passed. It can be moved to one only if the teacher says that they already went.
- Before a trip is moved or a folder paper is changed, the teacher is shown the child and kind of each open request that would get another trip or reason. Renaming a paper gives another reason to a request that names it. Other dates for a paper that has to be renewed either way don't, and nor does another trip to aim for. The preview of a move onto another trip's day, even a recorded one, says so and lists nothing.

### Papers
- A list of papers that's being typed stays on that device, for that teacher, until it's saved or canceled, even if they sign out. No other account is shown it.
- A list offers each folder paper that isn't on it yet. It doesn't suggest a usual paper whose name, in the page's language, counts as that of one in the folder or on the list.
- Renewing a folder paper adds a version and keeps the others, and an open request's chart shows each. A version can be corrected, or removed unless it's the only one.
- A change to a folder paper writes one entry in the history of each open request that lists it, with the paper's new name. Saving it unchanged writes none.
- A teacher can move an open request's own paper into the folder. It keeps its place on the list, and the history tells of a change of papers.

### Going to the office
- A packing list gives the dates of the version to carry. Of those valid that day, it's the one that was ready last, or on a tie, added last. A folder paper is shown under each request that needs it, and counts once in the total. The list warns of each earlier trip that's past and still unrecorded.
- A trip is recorded only once the teacher has said, of each of its requests, whether it was handed in. No answer is filled in for them. Each question gives the request's child, kind, family, day of asking and whole reason.
- A request that wasn't handed in stays open. A recorded trip offers as overlooked each open request that could be delivered on it by its papers' present dates, even a latecomer, with the same details and a link. So if the office accepted an expired paper, the teacher first corrects its dates.
- To reopen a delivered request, the teacher says whether the office sent it back or it was marked by mistake. Neither is chosen for them, and a withdrawn request needs no reason. If it was sent back, its history says so, and its trip still counts it and lists it as "Sent back", with the child and kind that it had then. If it was a mistake, it leaves that trip's list, and is offered there as overlooked.
- Whoever presses "Withdraw" on or after the day of a request's trip is warned that it may already have been handed in.
- A teacher can delete a request that isn't delivered and was never sent back, with its history.

### The desk and the families
- Each of a family's messages is on the desk, with its author's name, for 30 days or until a teacher writes back on that request.
- So is each withdrawal by a parent, with the child, kind and day. It also goes if a teacher reopens or deletes the request. A teacher's own withdrawal isn't shown.
- A parent can make 200 changes in a day, counting requests, corrections, withdrawals and messages. A teacher has no limit, and there's none on a family's total.
- While a teacher is choosing an account's family, that family's whole name is written below the choice.
