# Reviews

## 2027-01-09, after the garden's Done button

**Tried.** Scenes with lost and late replies, outages, midnight, a tab left overnight, an ended session, and the owner's forms with blank and retired choices. On the built server: a stranger, 20 taps at once by four people, one leave used by ten calls at once, a repeat across a kill, the first and last dates, odd names, a relay that refuses one helper, 100 trees with 200 entries each, and 10,000 of the longest entries on one tree. In Chromium at 390 pixels: timed double taps on moving rows, a shrinking card and the message's button, a slow link, and someone else's change just before a tap. I found no wrong date and no way round a rest. I had no real phone.

### Bugs, worst first

**1. Done says "Recorded" when it has saved nothing.** The garden is the ticket's, on March 1, 2027. Kenji taps Done while every reply is lost (`tab.set_network(:lost_reply(1_000))` for a minute). That tap is saved, and he's told that it may not have been. The network comes back, and he stays on the garden.
- *The next day.* That tap was the pine's Misting. The tab is hidden for 14 hours, and then shows Tuesday, March 2. He mists again, and taps the same Done.
  - Right: a second entry, for March 2, or else a message that it wasn't saved. Done records for the day that the tap reaches the server, and nobody is told that work was recorded when it wasn't (NOTES.md, rule 14).
  - Seen: "Recorded Misting on Old Pine.", and the journal has only March 1. Feeding does the same when it's wanted every day.
- *After a crossing out.* That tap was the pine's Repotting. The owner crosses it out, and the button comes back. A minute later he taps it.
  - Right: a new entry and a rest until March 31, or else a message that it wasn't saved.
  - Seen: "Recorded Repotting on Old Pine.", and the only entry is the crossed-out one. No rest begins, and the card still offers Repotting, Feeding and Misting today.

Both times a separate notice also says "That was the same as your earlier try, so it's been saved only once", which doesn't say that this work is missing. It didn't happen if he had opened the tree in between. If he had tapped another card in between, March 2's tap was refused, with "Your earlier try was saved, so this one wasn't sent."

**2. Two people can have names that differ only in spacing or by a blank character.** NOTES.md says that such names are the same, and that a name has to be one that can be seen. So each of these should be refused, and each was accepted.
- One helper is "田中 健二", and another renames themselves "田中健二". Likewise the trees "Pine 1" and "Pine1", or "黒松 A" and "黒松Ａ".
- One helper is "kenji", and another renames themselves "kenji" followed by U+2800, the blank Braille character. The tree's journal then shows both people's entries as by "kenji", with no visible difference.
- U+2800 alone, as a person's name.

### For the owner to decide
- **A screen that's out of date can cost a season with no warning.** Wiring suits only March, and Repotting rests 30 days. A phone that last loaded the garden on March 1 wakes with no signal on March 2, and shows no warning by Repotting. Done is tapped, and the signal comes back. It's saved for March 2, and Wiring moves to March 1, 2028. NOTES.md has the server pick the day, but rule 2 says that the app warns first. Should such a tap be refused?
- **On a slow link, the rows move after the half second is over.** With 0.7 seconds of delay, I tapped Feeding, and the same spot 0.8 seconds later, as someone might who thought that it hadn't taken. That recorded Misting too, which had just slid there. Should the half second run from when the rows move?
- **Work that's a day out of season costs a year.** Repotting suits February and March, every year. Done on April 1, 2026, its next date is February 1, 2028, where March 31 would give February 1, 2027. That follows NOTES.md, but the form has no warning of the lost year.
- **A request can lapse while the tree is still resting.** Yui asks on the last day of a rest, and Kenji then reports a Repotting that rests until March 31. The next day her unanswered request reads "The rest has ended", and is off the owner's list.
- **The longest words don't fit every screen.** With a species of 80 letters and no space, the garden is 1,099 pixels wide on a phone. With the longest unbroken names, Jobs, Approvals and a tree's screen overflow too. Long names with spaces fitted the garden, Jobs and a tree's screen.
