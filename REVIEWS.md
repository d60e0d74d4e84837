# Reviews

The bugs below have been fixed, and a screen that's out of date no longer costs a season. The owner left the other questions as they are, and README.md gives them as limits.

## 2027-01-09, after the garden's Done button

**Tried.** Scenes with lost and late replies, outages, midnight, a tab left overnight, an ended session, and the owner's forms with blank and retired choices. On the built server: a stranger, 20 taps at once by four people, one leave used by ten calls at once, a repeat across a kill, the first and last dates, odd names, a relay that refuses one helper, 100 trees with 200 entries each, and 10,000 of the longest entries on one tree. In Chromium at 390 pixels: timed double taps on moving rows, a shrinking card and the message's button, a slow link, and someone else's change just before a tap. I found no wrong date and no way round a rest. I had no real phone.

### Bugs, worst first

**1. Done says "Recorded" when it has saved nothing.** The garden is the ticket's, on March 1, 2027. Kenji taps Done while every reply is lost (`tab.set_network(:lost_reply(1_000))` for a minute). That tap is saved, and he's told that it may not have been. The network comes back, and he stays on the garden.
- *The next day.* That tap was the pine's Misting. The tab is hidden for 14 hours, and then shows Tuesday, March 2. He mists again, and taps the same Done.
  - Right: a second entry, for March 2, or else a message that it wasn't saved. Done records for the day that the tap reaches the server, and nobody is told that work was recorded when it wasn't (NOTES.md, rule 14).
  - Seen: "Recorded Misting on Old Pine.", and the journal has only March 1. Feeding does the same when it's wanted every day.
- *After a crossing out.* That tap was the pine's Repotting. The owner crosses it out, and the button comes back. A minute later he taps it.
  - Right: a new entry and a rest until March 31, or else a message that it wasn't saved.
  - Seen: "Recorded Repotting on Old Pine.", and the only entry is the crossed-out one. No rest begins, and the card still offers Repotting, Feeding and Misting today.

Both times a separate notice also says "That was the same as your earlier try, so it's been saved only once", which doesn't say that this work is missing. It didn't happen if he had opened the tree in between. If he had tapped another card in between, March 2's tap was refused, with "Your earlier try was saved, so this one wasn't sent."

**2. Two people can have names that differ only in spacing or by a blank character.** NOTES.md says that such names are the same, and that a name has to be one that can be seen. So each of these should be refused, and each was accepted.
- One helper is "田中 健二", and another renames themselves "田中健二". Likewise the trees "Pine 1" and "Pine1", or "黒松 A" and "黒松Ａ".
- One helper is "kenji", and another renames themselves "kenji" followed by U+2800, the blank Braille character. The tree's journal then shows both people's entries as by "kenji", with no visible difference.
- U+2800 alone, as a person's name.

### For the owner to decide
- **A screen that's out of date can cost a season with no warning.** Wiring suits only March, and Repotting rests 30 days. A phone that last loaded the garden on March 1 wakes with no signal on March 2, and shows no warning by Repotting. Done is tapped, and the signal comes back. It's saved for March 2, and Wiring moves to March 1, 2028. NOTES.md has the server pick the day, but rule 2 says that the app warns first. Should such a tap be refused?
- **On a slow link, the rows move after the half second is over.** With 0.7 seconds of delay, I tapped Feeding, and the same spot 0.8 seconds later, as someone might who thought that it hadn't taken. That recorded Misting too, which had just slid there. Should the half second run from when the rows move?
- **Work that's a day out of season costs a year.** Repotting suits February and March, every year. Done on April 1, 2026, its next date is February 1, 2028, where March 31 would give February 1, 2027. That follows NOTES.md, but the form has no warning of the lost year.
- **A request can lapse while the tree is still resting.** Yui asks on the last day of a rest, and Kenji then reports a Repotting that rests until March 31. The next day her unanswered request reads "The rest has ended", and is off the owner's list.
- **The longest words don't fit every screen.** With a species of 80 letters and no space, the garden is 1,099 pixels wide on a phone. With the longest unbroken names, Jobs, Approvals and a tree's screen overflow too. Long names with spaces fitted the garden, Jobs and a tree's screen.

## 2027-01-09, a second look, away from Done

**Tried.** In scenes: the Record form across midnight, a reload, a lost reply and a phone that wakes with no signal; leave that's used on a later day; the owner's dialogs on two devices at once and with odd numbers; a private note whose save fails; odd addresses in invitations; Journal's search and paging; other time zones; and a mail relay that's down for up to four days. On the built server: data that the first release saved, a second owner's account, ADMIN_EMAIL set to a helper's address, 134 people, and five years of daily entries on 30 trees, which loaded in 0.1 seconds. In Chromium at 390 pixels: timed taps on Approvals, and a request that's withdrawn just before a tap. Every date followed from what was saved, and nothing private leaked. I didn't try a backup or a real phone. The code hasn't changed since the review above, so its bugs are still open.

### Bugs, worst first
Each begins with `planted()`, on March 1, 2027.

**1. The Record form can date today's work days ago, which cuts the rest short.** Kenji leaves the pine's screen open, and the tab is hidden for 72 hours. On March 4 he repots the pine, wakes the phone and presses Record beside Repotting. The signal comes back two seconds later (`tab.set_network(:offline)` before `tab.show()`, and then `:ok`). He doesn't touch Day, and presses "Record it" after another ten seconds.
- Right: an entry for March 4 and a rest until April 3, or else a warning that the form's day isn't today. He never chose an earlier day, and the page had caught up: after Cancel, the same button offers March 4.
- Seen: Day still reads March 1, with no warning, and the entry is saved for March 1. The tree rests until March 31, and Pruning is suggested for that day, three days inside the true rest. Afterward the only sign is the journal's "Recorded on Mar 4, 2027".

**2. Archiving a tree or bringing back a job throws away what was typed in that dialog.**
- The owner opens the retired Repotting in Jobs, changes its rest from 30 days to 60, and presses "Bring this job back". The job comes back with 30.
- She opens "Edit tree", types "Given to Sato-sensei" in the care notes, and presses "Archive this tree". The tree is archived, and the notes are empty, even when she reopens the dialog.
- Right: her change is saved too, or she's told that it wasn't. She didn't press Cancel, and in the first case later repottings would get half the rest that she had typed.
- Seen: the dialog closes as it does after a save, with no message.

**3. A helper can take a name that's drawn exactly as someone else's.** Kenji renames himself U+202E, "iuY", U+202C. Those two invisible characters reverse the letters between them. This is another way in than the earlier review's bug 2, since the names still differ once spaces and invisible characters are left out.
- Right: refused. NOTES.md lets nobody take a name that someone else has, and README.md's only exception is another alphabet.
- Seen: accepted. In Chromium, Journal, Approvals and the Record form show his work as Yui's: "Yui recorded Repotting", "Crossed out by Yui", and "Yui asked" on his request. People lists two of "Yui".

### For the owner to decide
- **Leave that reads Approved can be refused for a day since it was given.** The pine is repotted on March 1, and Kenji gets leave for Pruning on March 2. He prunes on March 3, the owner records Feeding on March 4, and he then enters his Pruning for March 3. His card says "Go ahead", but the form only lets him report it, as unapproved, and he's then mailed "You have to ask again". NOTES.md says that leave's work "may be dated any day since it was given", but rules 4 and 5 support the refusal. Which should give way?
- **The owner's mail is dropped after three days.** With the relay down for 84 hours, her mails about a request, a report and a marked entry never came. With 71 hours they all did. The first two are still in Approvals, but the marked entry is then only in the journals, though the form told its author that she'd be told. A helper's mail is tried until it goes. Should hers be?
- **Her conditions are easy to miss.** She approves Pruning with the reply "Only the top branch". The request's card shows that, but the mail and the Record form say only that there's leave.
- **A slow second tap answers the next card.** With two reports in Approvals, two taps on Approve 0.7 seconds apart approved both, and an answer can't be changed. Decline did the same to two requests. At 0.35 seconds the second tap was ignored.
- **Journal doesn't keep a day's work in order across trees.** With the latest first, Kenji's Feeding, which was the pine's second entry, is above Yui's Repotting of a minute later, which was the maple's first.
