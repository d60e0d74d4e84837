# Notes

## Open questions
None.

## Who may do what
One server holds one garden. Nobody joins without the owner's invitation, and a visitor sees nothing of it. The teacher gives advice, and asks like any helper.

| | Helper | Teacher | Owner |
|-|-|-|-|
| See the trees, dates, journal, requests and advice | yes | yes | yes |
| Record work on a tree that isn't resting | yes | yes | yes |
| Ask to work during a rest, or report work already done in one | yes | yes | no need |
| Cross out an entry | their own, for 15 minutes, unless the owner has answered it | the same | any |
| Leave advice on a tree | no | yes | yes |
| Approve work during a rest | no | no | yes |
| Define jobs, add and change trees, give a tree its own settings, invite people | no | no | yes |
| See email addresses, and her private notes on a tree | no | no | yes |

## Rules that must always hold
1. A suggested date is in that tree's months for the job, isn't in the past or before the job is due on that tree, and comes after every earlier job's rest has ended. No earlier day would do.
2. Today's work never costs another job its season unless the person was warned first.
3. Only the owner can approve work during a rest, even a rest that another helper's entry began a moment ago. Her own work in a rest needs her approval too.
4. An approval covers only the rests that the owner was shown. One that she gives in advance is for one person, one job, one tree and one time, and can be used only while it's listed as Approved.
5. Nobody gets round a rest by choosing the date. Work can't be dated in the future, and an entry for an earlier day needs approval if that day was in a rest, or if its own rest covers work that's already recorded.
6. An entry is in the name of whoever made it, and begins the full rest that its job has on that tree.
7. The journal is never rewritten. A mistake is crossed out, and stays readable.
8. Only the owner changes the jobs and the trees, including how often a job is wanted and a tree's own settings.
9. Nobody else can read the owner's private notes.
10. Whatever day it's dated, work that someone else records on a resting tree has the owner's leave, is put to her, or is marked for her to see.
11. A helper whose leave is ended by a new rest, or is put on hold, is mailed, even if the server restarts just afterward.
12. A change that's refused sends no mail, and one that's sent again after a lost reply sends no second mail.
13. Done records only the job and the tree that it was beside, and a double tap makes one entry.
14. Nobody is told that work was recorded when it wasn't.
15. No entry gets an earlier day that its author didn't choose.
16. What's typed in a dialog is saved or refused with a reason, unless the dialog is canceled or closed.

## Other rules
- "Today" is the date in Saitama, wherever the device or the server is.
- A job is wanted any time, every 1 to 365 days, or every 1 to 10 years. It's "any time" until the owner says otherwise. Of the usual jobs, Repotting is every 3 years, Feeding every 21 days, Pinching any time, and the others every year.
- A job is due again from its latest-dated entry on that tree that isn't crossed out, approved or not, by the settings as they are now. With no such entry, or with "any time", it's always due.
- Days count from the entry's day. Years count from the first day of the unbroken run of the job's months that holds that day, even across New Year. If the entry is out of season, or the job suits all year, they count from the first of its month.
- Not being due isn't a rest, so it needs no approval and brings no mark or mail. The form warns when the chosen day is too soon, going by entries dated up to and including that day, and says when the job was last done and when it's due. An open request's card does the same for today.
- A tree's row says "Not due yet" only when the job's date would otherwise be earlier. Whenever the due day is still to come, the row gives it and the strip shows the wait.
- A tree can have its own months, rest or frequency for a job, each set and cleared separately, within a job's limits. They apply wherever the job's would, and what isn't set follows the job. One that happens to equal the job's is still the tree's own.
- Changing a tree's own settings leaves entries, running rests and leave as they are, and sends no mail. They're kept while the job is retired or never needed, or the tree is archived. Jobs names each unarchived tree that has any, even one that never needs the job.
- A job misses its season whenever it loses the season that it could have had, and the warning gives its new date. One that isn't due this season can't miss it. A slip from February to November counts, as does one from a spring window to an autumn one. A slip from December to January within one winter season doesn't.
- A card in the garden has Done, for everyone, beside each job whose date is Today. It saves the entry that the form would for today with no note, and is refused when that would be. Today is the day that the tap reaches the server. It never approves or reports work in a rest, and two people who tap the same job each make an entry.
- After a try that got no answer, the same press of Done or of the form's button adds nothing only while the first entry stands and, for today's work, on the same day. Otherwise it makes an entry, or says that it wasn't saved, and then the next press makes one.
- Done skips the form, so a card says in words, by the button, which jobs would miss their season, and each one's new date.
- If today's work would cost a season that its screen hadn't warned of, nothing is saved, and the message names the job and its new date. That goes for Done, the form, reports and the owner's approvals of her own work. A warning covers that job's seasons before the date that it gave, so a date that has only moved within its season needs no new one. Work for an earlier day isn't held to this.
- For half a second after Done, a tap anywhere on that card does nothing, and doesn't open the tree. Other cards count at once. A button also takes no more taps until its own has been answered.
- A message names the job and the tree that Done last recorded, and leads to the tree. If a tap isn't saved, or may not have been, the message says why and stays until it's dismissed.
- The form's Day follows today, with that day's warnings, until someone changes it. A day that they chose then stays, even if it was today. If an untouched Day is out of date when it reaches the server, nothing is saved, and the form says that the day has changed and keeps the note.
- Work outside its months is accepted. The form warns of it, and the app never suggests it.
- A rest of 30 days that begins on March 1 covers March 1 to 30, and the tree is ready on March 31. A job with a rest of 0 days begins none, but still needs approval during another job's rest. An entry keeps the rest that its job had on that tree when it was recorded, even if the owner then changes it.
- Entries for the same day count in the order that they were recorded.
- A job is retired, and never deleted. It then gets no dates and can't be recorded, but its entries and their rests stay. No two jobs share a name, and a rest is at most five years.
- A tree is archived, and never deleted. It then gets no dates and no new entries, and its entries are only on its own screen. No two trees share a name.
- Retiring, archiving and bringing back also save the edits in their dialog, both or neither. If an edit is refused, the dialog stays open and says why.
- A tree needs every job, except those that the owner has marked it as never needing. Those get no dates or warnings, and can't be recorded on it.
- Work that a helper has already done in a rest can be reported. It's saved as not yet approved, and only the owner can approve it or refuse to. Its own rest counts either way, since the tree has had the work.
- An entry that was recorded later than its own day also shows the day that it was recorded, in both journals.
- An entry is marked "Recorded during a rest", in both journals, when its author isn't the owner, its day needed no approval, and the tree was resting just before it was saved. The form says beforehand that she'll be told. The mark stays for good, and changes no date, rest or right to cross out. Entries from before there were marks have none.
- The owner is mailed a person's first marked entry on a tree each day, even if they then cross it out. The mail has who, the job, the tree, the day and a link to the tree. It needs no answer, so it isn't in Approvals.
- An entry that's crossed out begins no rest, and can't be brought back. Record the work again instead.
- Leave that's given in advance is good from that day until the rests that it covers have ended or been crossed out. Once a rest that it doesn't cover has begun, it's listed as "No longer approved" and can't be used for any day. It stays so even if that rest ends first or is crossed out. The owner can take it back until the work is recorded.
- While leave is listed as Approved, its work may be dated any day since it was given, unless its own rest would then cover work that's been recorded since. In that case, or once it's no longer Approved, the helper reports the work, and the owner answers that.
- While a job is retired, or a tree is archived or marked as never needing it, the owner can decline a request for it but not approve it. Leave that she had given is listed as "On hold", and is good again if she undoes the change before it lapses. Work that's done meanwhile can't be recorded until then.
- A request that she hasn't answered lapses when its rest ends. If that rest is crossed out and another begins, the request comes back, showing the new rest, until the day that it would have lapsed.
- Only a tree's ten oldest unanswered reports have cards. The next appears as each is answered, and Approvals says how many more there are.
- Nothing caps what one person sends. The owner can disable them, but answers or crosses out their entries one by one.
- Advice can be removed by whoever left it, or by the owner.
- The owner is mailed each request and report, and a helper is mailed when she answers their request or takes back their leave. An approval gives the leave's last day.
- When leave first becomes "No longer approved", its holder is mailed that it has ended, which job began the new rest, and that they have to ask again. That's whoever recorded the work, the holder included, and once at most for each leave.
- Each time that leave goes from Approved to "On hold", its holder is mailed to wait. Each time that it goes back, they're mailed that it's good again, with its last day as things then stand. Leave that's used, or that lapses because the tree is no longer resting, brings no mail. Every mail about leave names the job and the tree.
- A helper's mail is sent in the order that things happened, so one that can't be sent holds up the next, and is tried until it goes. Someone who has been disabled gets none.
- People choose their own name, and can change it, but not to one that someone else has.
- Two names, of people, jobs or trees, are the same if they differ only in case, full or half width, spaces of any kind and wherever they are, invisible characters, or the blank Braille character U+2800. Letters of different alphabets are different, however alike they look.
- A name is refused if nothing else is left of it, or if it has a character that reorders text, from U+202A to U+202E or U+2066 to U+2069. A name that's already saved stays, and blocks no other edit.
- The owner's account begins as "Owner", or as "Owner 2" and so on if that's taken.
- Work can't be dated before 1900, which catches a mistyped year.
