# Notes

## Open questions
None.

## Rules that must always hold
1. A suggested date is in that tree's months for the job, isn't in the past or before the job is due on that tree, and comes after every earlier job's rest has ended. No earlier day would do.
2. Today's work never costs another job its season unless the person was warned first.
3. Only the owner can approve work during a rest, even a rest that another helper's entry began a moment ago, and her own work needs her approval too. An approval covers only the rests that she was shown. Leave is for one person, one job, one tree and one time, and can be used only while it's listed as Approved.
4. Nobody gets round a rest by choosing the date. Work can't be dated in the future, and an entry for an earlier day needs approval if that day was in a rest, or if its own rest covers work that's already recorded. Whatever its day, work that anyone but the owner records on a resting tree has her leave, is put to her, or is marked for her to see.
5. An entry is in the name of whoever made it, gets no earlier day that they didn't choose, and begins the full rest that its job has on that tree.
6. The journal is never rewritten. A mistake is crossed out, and stays readable.
7. Only the owner changes the jobs, the trees and a tree's own settings, and nobody else can read her private notes.
8. A helper whose leave is ended by a new rest, or is put on hold, is mailed, even if the server restarts just afterward. A change that's refused sends no mail, and one that's sent again after a lost reply sends no second mail.
9. Done records only the job and the tree that it was beside, and a double tap makes one entry.
10. Nobody is told that work was recorded when it wasn't.
11. What's typed in a dialog is saved or refused with a reason, unless the dialog is canceled or closed.

## Other rules

### People
- Nobody joins without the owner's invitation, and a visitor sees nothing. Everyone who has joined sees the trees, dates, journal, requests and advice, but only the owner sees email addresses. Withdrawing an invitation ends its link, and frees its name and address.
- The teacher is a helper who can also leave advice, as the owner can. Advice can be removed by whoever left it, or by the owner.
- People choose their own name, and can change it. The owner's begins as "Owner", or as "Owner 2" and so on if that's taken.
- No two people, jobs or trees share a name, even one that's retired or archived. Names are the same if they differ only in case, full or half width, spaces of any kind, invisible characters or the blank Braille character U+2800. A name is refused if nothing else is left of it, or if it has a character that reorders text (U+202A to U+202E, U+2066 to U+2069). One that's already saved stays, and blocks no other edit.

### Jobs and trees
- A job rests a tree for up to five years. It's wanted any time, which is the default, or every 1 to 365 days, or every 1 to 10 years. Of the usual jobs, Repotting is every 3 years, Feeding every 21 days, Pinching any time, and the others every year.
- A tree can have its own months, rest or frequency for a job, each set and cleared separately, within a job's limits. They apply wherever the job's would, and are its own even if they equal the job's. Changing them touches no entry, running rest or leave, and sends no mail. Jobs names each unarchived tree that has any, even one that never needs the job.
- Nothing is deleted. The owner puts a job aside by retiring it, a tree by archiving it, and one job on one tree by saying that it's never needed. What's put aside gets no dates, warnings or new entries, but keeps its entries, their rests and any own settings. An archived tree's entries are only on its own screen.
- Retiring, archiving and bringing back also save the edits in their dialog, both or neither. If an edit is refused, the dialog stays open.

### Dates
- A rest of 30 days that begins on March 1 covers March 1 to 30, and the tree is ready on March 31. A job with a rest of 0 days begins none, but still needs approval during another's. An entry keeps the rest that it was recorded with, and one day's entries count in the order that they were recorded.
- A job is due again from its latest-dated entry on that tree that isn't crossed out, approved or not, by the settings as they are now. With no such entry, or with "any time", it's always due. Days count from the entry's day. Years count from the first day of the unbroken run of the job's months that holds that day, even across New Year, or from the first of the entry's month if that's out of season or the job suits all year.
- While the due day is still to come, the job's row gives it and the strip shows the wait. The row says "Not due yet" only when the job's date would otherwise be earlier.

### Warnings
- A job misses its season when it loses the season that it could have had, so one that isn't due this season can't. A slip from February to November counts, as does one from a spring window to an autumn one, but December to January within one winter doesn't. The warning names the job and its new date, and on a garden card it's in words beside Done.
- Today's work that would cost a season which its screen hadn't warned of isn't saved, and the message gives that warning. That goes for Done, the form, reports and the owner's approvals of her own work, but not for an earlier day's work. A warning covers the job's seasons before the date that it gave, so it still counts if that date has only moved within its season. If a rest is in the way too, the message is about the rest.
- Work that's out of season or not yet due is only warned of, and needs no approval, mark or mail. The form judges "too soon" by the entries dated up to and including its day, and says when the job was last done and when it's due. An open request's card does the same for today.

### Recording
- The form's Day follows today, with that day's warnings, until someone changes it. A day that they chose then stays, even if it was today, and can't be before 1900. If an untouched Day is out of date when it reaches the server, nothing is saved, and the form says that the day has changed and keeps the note.
- Everyone has Done on a garden card, beside each job whose date is Today. It saves what the form would with no note, for the day that the tap reaches the server, and never approves or reports work in a rest. Two people who tap it each make an entry. The card then ignores every tap for half a second, and that button does until it's answered, but other cards count at once. A message names the job and the tree that were last recorded, and leads to the tree. If a tap isn't saved, or may not have been, its message says why and stays until it's dismissed.
- After a try that got no answer, the same press of Done or of the form's button adds nothing only while the first entry stands and, for today's work, on the same day. Otherwise it makes an entry, or says that it wasn't saved, and then the next press makes one.
- An entry shows its job's and its author's names as they are now. If it was recorded later than its own day, both journals show when.
- Both journals mark an entry "Recorded during a rest" if its author isn't the owner, its day needed no approval, and the tree was resting just before it was saved. The mark stays for good, and changes no date, rest or right to cross out. The form says beforehand that she'll be told. She's mailed a person's first marked entry on a tree each day, even if they then cross it out, with who, the job, the tree, the day and a link to the tree. It needs no answer, so it isn't in Approvals.
- The owner can cross out any entry, and its author can for 15 minutes, unless she has answered it. It then begins no rest, and can't be brought back.

### Work during a rest
- A report is saved as not yet approved until the owner answers it, and its own rest counts whatever she says. Only a tree's ten oldest unanswered reports have cards, and Approvals says how many more there are.
- A request that she hasn't answered lapses when its rest ends. If that rest is crossed out and another begins, it comes back, showing the new rest, until the day that it would have lapsed. While its job or tree is put aside, she can decline it but not approve it. Approvals lists the latest 30 closed requests, newest first.
- Leave is Approved from the day that it's given until its rests have ended or been crossed out, and she can take it back until it's used. Its work may be dated any day since it was given, unless that work's own rest would cover later work. Once a rest that it doesn't cover has begun, it's "No longer approved" for any day, even if that rest ends first or is crossed out. Work that it can't be used for is reported instead. While its job or tree is put aside it's "On hold", and it's good again if she undoes that before it lapses.
- The owner is mailed each request and report. A helper is mailed when she answers their request or takes back their leave, and each time that it goes on hold or is good again. They're mailed once at most that it's no longer approved, whoever recorded the work, with the job that began the new rest and that they have to ask again. Each mail names the job and the tree, and one that says leave is good gives its last day as things then stand. Leave that's used, or that lapses because the tree is no longer resting, brings no mail.
- A helper's mail is sent in the order that things happened, so one that can't be sent holds up the next, and is tried until it goes. Someone who has been disabled gets none.
