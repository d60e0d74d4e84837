# Let the Tree Rest

A bonsai care record for one garden. The owner defines each job, the months that suit it, how long a tree rests afterward and how often it's wanted, and can give any tree its own settings for it. Her family and her teacher record what they do, on a tree's screen, or for today's jobs with Done on its card in the garden. For each tree, the app shows the earliest date for every job, and warns when doing one today would make another miss its season. Work during a rest is put to the owner, and a late entry on a resting tree is marked for her to see.

[NOTES.md](NOTES.md) has who may do what, and the rules.

## Starting it

    ADMIN_EMAIL=you@example.com ADMIN_PASSWORD=choose-a-password stet run --watch

Open http://127.0.0.1:8081 and sign in with those, as the owner. An empty garden offers some usual jobs and sample trees. Invite others from People. With no mail settings, each invitation's link is printed in the terminal. This and the tests need Node 22.15 or later.

    stet test --scripts    # runs the tests, and opens the built server's page in Chromium
    stet prove             # proves the claims
    stet accept            # records the saved types, after they change

Start reading at src/planning.stet, which works out the dates, and src/state.stet, which has the data and its rules. src/access.stet says who may do what, and the screens are in site/src/.

## What's proved
These trust Stet's store and sign-in, and are about calls that return. All but the last two rules stop at the server's reply. What the page does with it, and what it sends back, are only tested.

*Leave* is the owner's approval in advance, which a helper asks for in a *request*. A *report* tells her of work that's already been done in a rest. A *mutation* is a call that changes what's saved.

**Dates and warnings.** src/promises.stet spells these out in terms of the saved rows.
- Today is the date in Saitama, in any year from 1970 to 9999.
- The garden's plan has every tree. A tree's plan lists every job that the tree needs and no other, with when it was last done. Each has the tree's own months, rest and frequency where it has them, and otherwise the job's, and says which are its own. Everything below goes by those.
- A job is due by its latest-dated entry on the tree that isn't crossed out, with days and years counted as NOTES.md says. That's always after the entry's day, and never more years after it than were asked for.
- A suggested date is in the tree's months for its job, isn't before today or before the job is due, and is after the end of every rest in the tree's journal that isn't crossed out. No earlier day would do.
- If doing a job today would make another that the tree needs miss its season, there's a warning that names the other. No warning is a false alarm, and each gives the other job's earliest date before and after.
- The form for recording work is sent those warnings for its chosen day, just the entries that the work runs into, the day that the tree would be ready, whether the person has leave or needs approval, and whether the entry would be marked. Just when that day is too soon, it's also sent when the job was last done and when it's due.
- A request's card is sent the warnings and rests for its own tree and job, and whether today is too soon. A report's card is sent just the earlier entries that it runs into.
- A request's card reads Approved only if its job can be recorded on its tree.
- Any leave that could be used is among the owner's open requests, marked as hers to take back.

**Recording and approving.** These are proved of today's mutations, and wouldn't bind a new one.
- Work is accepted just when the tree needs the job, the day is from 1900 to today, the next two rules allow it, and the work either runs into no rest or has leave. A report needs all but the last. Each is saved with the tree, job, day and note that were sent, and the reply is its entry's number.
- An entry is dated today, unless its call says that the day was chosen.
- Work that's dated today costs no other job a season, except those before the date that its call says was warned of for that job. That's so for the owner's own approvals too.
- A call from Done is accepted just when the form's entry for today would be. It's saved with the tree and job that were sent, the server's today and no note.
- A page that asks about an entry is told truly whether it's crossed out, and if not, whether it's today's.
- Saving a tree's own settings for a job changes no other row, so entries, rests and leave stay as they are.
- When the owner gives leave, or approves her own work, it covers exactly the rests that her screen sent back. Her answer to a report is saved as she gave it, and so is declining or withdrawing a request.

**Saved data.** These are proved of every mutation, and are also checked on every save. They're about changes, so they say nothing of rows that an earlier release saved.
- Anyone's entry, the owner's too, needs no approval just when it falls in no rest and its own rest covers no later work. Otherwise it's saved as not yet approved, is approved by the owner in her own name, or uses up leave that names that person, job, tree and rest.
- Whatever day it's dated, someone else's entry on a resting tree uses leave, is put to the owner, or is marked "Recorded during a rest". It's marked just when its day needed no approval. The owner's entries and those on a rested tree never are, and a mark is never added later or taken off.
- Only the owner gives leave, and only for a job that the tree needs. It begins that day and covers just the rests that are running. Nobody can widen it or reassign it, or reopen it once it's used or withdrawn. It can't be used once those rests are over, or once another has begun, whatever day the work is dated. That's so even if the other has since ended or been crossed out.
- A new entry is in its author's name, is for a job that the tree needs, is dated from 1900 to today, and begins the full rest that its job has on that tree.
- An entry is never removed or edited, except that the owner can answer it once, and it can be crossed out. She can cross out any, and its author can for 15 minutes, unless she has answered it.
- Only the owner changes the jobs and how often they're wanted, the trees and their own settings, and her private notes, and no job or tree is ever removed. Only she and a teacher leave advice, each in their own name.
- Nobody who is signed in can change or remove a helper's mail while it's waiting to be sent.

**Mail about leave.** This is proved of a step that's a part of every change.
- If a new entry ends good leave while the tree is still resting, or its job or tree is put aside, a mail for its holder is saved in that change, unless they've already been told that it has ended. What the mail says, and sending it, are only tested.

**Private notes.**
- Writing, changing or removing a note makes no difference to anyone else's reply or refusal, from any query that's listed in src/privacy.stet. Today that's all that they can call to read the garden. This says nothing of mutations or timing.
- One function alone can open a note. It refuses any rank below the owner's, and only the note's own query and mutation may call it.

**The page.**
- While a helper has chosen to ask first, the recording form never picks recording or reporting as its button's job.
- Done says "Recorded" only after a call for that job and tree has come back as accepted. That answer may be an earlier try's, and asking whether its entry still stands is only tested.

## What's checked on every save, but not proved
- Only the owner can set someone else's name.
- No change gives two people, jobs or trees the same name, or gives one a name that's blank or has a character that reorders text.

## What's only tested
- All that the page shows, and that it sends back the rests that it showed the owner, the warnings that it showed, and whether Day was changed. Also that an untouched Day follows today, and the words of each refusal.
- That trying again adds nothing only on the same day, while the first entry stands. src/trying_again.tests draws scenes of that for Done and the form.
- That retiring, archiving and bringing back save a dialog's edits too, both or neither.
- Which jobs have Done, that it sends the job and tree that it's beside, what its messages say, and that a double tap makes one entry.
- In a plan: when a season ends, the due day that a row shows and whether it says "Not due yet", and which entry the tree is resting from. On a request's or a report's card: whose it is, that every waiting request and each tree's ten oldest waiting reports have one, and any stage but Approved.
- That a tree's own settings are saved as they were sent, outlast other changes and bring no mail, and which trees Jobs names.
- That asking, answering, withdrawing, crossing out and the owner's approval of her own work are accepted when they should be. src/state.tests compares generated runs of the server's functions with a plain model.
- That no mutation gives away a private note, that no reply gives away an email address, and that strangers and people who have left see nothing.
- That only the owner can invite people, give roles and disable accounts, and that she can't give anyone else her role.
- Which names count as the same or as blank, and that one which is already saved blocks no other edit.
- That no reply grows faster than what a helper has sent. test/flood.py, which needs Python, sends the built server 1,000 of the longest reports, requests and late entries, and checks that the owner's screens still get their replies.
- That leave which is over is never listed as Approved again.
- The day that an entry is shown as recorded on.
- The rest of the mail: the owner's, a leave's last day, that leave is good again, that leave which had lapsed has ended, and that none is sent when it shouldn't be. src/leave_news.tests compares each helper's mail with their cards in generated scenes, and checks its order through outages and restarts.
- What happens when people act at once, a reply is lost or the server restarts.

## Limits
- The day of an entry is taken on trust, since no rule can tell whether a helper gave the true one. The journal shows when a late entry was recorded.
- Done's message leads to the tree by a button, since a toast can't hold a link. On a phone it lies over the tabs, as every toast does.
- A mail can arrive twice if the server dies just as the relay takes it.
- Nothing caps what one person sends, and each report or request mails the owner. Tens of thousands of the longest entries on one tree would probably be too much for its screens and the garden's.
- Some lookalike names still pass. People shows the owner whose account is whose.
  - Letters of another alphabet, such as a Cyrillic "а" for "a", or the kanji "力" for the katakana "カ".
  - Like shapes in one alphabet, such as "l", "I" and "1", or "rn" and "m".
  - A mark that barely shows, such as a second dot on an "i", or a symbol that some fonts leave blank, such as U+1D159.
  - Words or numbers that right-to-left letters or marks, such as U+200F, draw in another order.
  - Names that were saved before they would have been refused.
- After a reload or a visit to another screen, trying again makes a new entry. If something else was saved in between, the try is stopped once with "Your earlier try was saved", and a further tap makes a new entry.
- Leave that reads Approved is refused for an earlier day whose rest would cover work recorded since. The helper reports that work instead.
- A request that the owner hasn't answered lapses with the rest that it was about, even if a later rest is still running.
- Her reply to a request is on its card, but not in the mail or the Record form.
- Her mail is dropped if the relay is down for over three days. A helper's is kept.
- Work that's just past its season can put a yearly job's next date back a year, and the form doesn't warn of that.
- On a slow link, a card's rows can move after its half second is over, so a second tap may record the job that slid there. In Approvals, a second tap after about 0.7 seconds answers the next card.
- Journal doesn't keep one day's work in order across trees.
- The longest names or species, with no space in them, can be wider than a phone's screen.

## Stet's parts
The page uses the look, data_table, dialog, toasts, icons and avatar. It leaves out these:
- combobox's MultiSelect, since twelve months and a handful of jobs are quicker to tick when they're all in view.
- tooltips, since a warning has to be readable on a phone without hovering.
- tabs, since a tree's advice should be seen along with its dates.
- uploads, since this copy of Stet can't shrink a photo or remove where it was taken. Each tree is drawn instead.

## Putting it online
Stet's pages are experimental.

For a hosting service, run `stet release --verify --target x86_64-linux-gnu` and then `stet deploy docker`, which adds a Dockerfile and out/backup. Ship everything in out/, and give it these settings. `stet doc DEPLOY BACKUPS` has the rest.
- HOST=0.0.0.0 serves other machines, and PORT is 8080 by default. HOSTS lists the names that people call it by, separated by commas, such as notes.example.com or a router's nas.lan or nas.fritz.box. The server refuses any other, apart from an address or a local name such as localhost.
- STET_BEHIND_PROXY=https says that a proxy in front of it handles TLS. With no proxy, as on a local network, set it to `none`. Passwords and cookies then travel unencrypted.
- DATA is the folder that it saves in, which has to be on a disk that lasts. After the first start, set DATA_THERE=1, so that it won't start empty if that disk is missing. Back it up with `out/backup --from FOLDER --to NEW_FOLDER`, and never with cp.
- ADMIN_EMAIL and ADMIN_PASSWORD add the owner. Use an address that's hers, since its mail can reset the password. If she can't sign in, a new address adds another owner's account. Either account can disable the other.
- SMTP is the mail relay's HOST:PORT, and SMTP_LOGIN is user:password@HOST if it needs a login. MAIL_FROM is the sender's address, and SITE_URL is where a mail's links lead.
