# Let the Tree Rest

This is a care record for one bonsai garden, which its owner shares with her family and her teacher. She defines each job, the months that suit it, how long a tree rests afterward and how often it's wanted. Everyone records what they do. The app then gives the earliest date for every job on every tree, and warns when doing one today would make another miss its season.

Only the owner can approve work during a rest. She approves her own as she records it. A helper either *requests* her *leave* beforehand, or *reports* work that's already done. [NOTES.md](NOTES.md) has the rules in full.

## Trying it
You need Stet, and Node 22.15 or later. Start the app from this folder:

    ADMIN_EMAIL=you@example.com ADMIN_PASSWORD=choose-a-password stet run --watch

1. Open http://127.0.0.1:8081, and sign in with that address and password. The garden is empty, and shows today's date. That's always the date in Saitama, wherever you are.
2. Open **Jobs**, and press **Add a job**. Name it Repotting, tick only today's month, give it 30 days of rest, and press **Save job**.
3. Add a second job named Pruning, with all twelve months and 40 days of rest.
4. Open **Garden**, and press **Add a tree**. Name it Old Pine, give Black pine as its species, and press **Save tree**.
5. The tree's screen offers both jobs today. But a 40-day rest would outlast this month, so Pruning has a warning.
6. Press **Record** beside Pruning, and then **Record it**. The work is now in the journal, and the tree is resting. Pruning's next date is 40 days away, and Repotting's is the first of this month next year.

On January 9, 2027, for example, the warning reads:

> Doing this today would push Repotting past its season and into next year, to Jan 1, 2028.

The next dates are then:

    Repotting    Jan 1, 2028     When its season opens
    Pruning      Feb 18, 2027    When the rest ends

A tree's card in the garden also has **Done**, which records one of today's jobs with a single tap. To add helpers, invite them from **People**. With no mail settings, each invitation's link is printed in the terminal.

## What's proved
The proofs trust Stet's store and sign-in, and are about calls that return. All but the last stop at the server's reply.

These hold for the calls that the server has today:
- **Dates.** Each tree lists just the jobs that it needs. A job's date is the first day from today that's in season for that tree, on which the job is due and every rest has ended.
- **Warnings.** Every job that would miss its season gets a warning with its new date, and no warning is a false alarm. Today's work is refused if it would cost a season beyond those that its call says were warned of.
- **Recording.** Work that the tree needs is accepted if its day is allowed, its warnings were given, and it runs into no rest or has leave. It's saved as it was sent, and is dated today unless its call says that the day was chosen.
- **Approving.** The owner's leave, and her approval of her own work, cover exactly the rests that her screen sent back.
- **Private notes.** Her notes make no difference to anyone else's reply from the queries that are listed in src/privacy.stet. That list is kept by hand.

These hold for every change to the saved data, though not for rows that an earlier release saved:
- **Rests.** Work that runs into a rest is saved only as a report, with the owner's own approval, or by using up her leave for that person, job, tree and rest. Any other entry by a helper on a resting tree is marked for her to see.
- **The journal.** An entry is in its author's name, isn't dated in the future, and begins its job's full rest. It's never removed or edited, except that she can answer it once and it can be crossed out.
- **The owner.** Only she gives leave, or changes the jobs, the trees, their own settings and her private notes.
- **Mail.** If a new entry ends good leave while the tree is still resting, or its job or tree is put aside, a mail for its holder is saved too, unless they've already been told that it has ended.

Two things are proved of the page. Done says "Recorded" only after the server has accepted a call for that job and tree, which may have been an earlier try. And the form's button is never set to record or report while a helper has chosen to ask first.

## What's only tested
- Tests cover the rest of the page, including the warnings and rests that it sends back, Day following today, double taps, and trying again after a lost reply.
- They cover what each mail says, when the others are sent, and that a helper's arrive in order.
- They cover signing in, invitations and roles, that strangers see nothing, and that no email address leaks, nor a private note by any other call.
- Generated runs check, against a plain model, that requests, answers and crossings out are accepted when they should be.
- Other tests have people act at once, restart the server, and flood a tree with entries.

Two rules are also checked on every save, but aren't proved: only the owner can set someone else's name, and a new name can be seen and differs from the others. Which names count as the same is only tested.

    stet prove             # proves the claims
    stet test --scripts    # runs the tests, which also need Python and Chromium

[AGENTS.md](AGENTS.md) says where things are in the code.

## Limits
- The day that a helper gives is taken on trust. The journal shows when a late entry was recorded.
- After a reload or a visit to another screen, trying again makes a new entry. If something else was saved in between, the try is stopped once with "Your earlier try was saved", and a further tap makes a new entry.
- If the signal stays off for over 30 seconds after "Record it", the form says that the server can't be reached, even if the day has changed meanwhile. Nothing is saved, and Day still catches up.
- On a slow link, a card's rows can move late, so a second tap may record the job that slid there. In Approvals, a second tap after about 0.7 seconds answers the next card.
- Work that's just past its season can put a yearly job's next date back a year, and the form doesn't warn of that.
- An unanswered request lapses with the rest that it was about, even if a later one is still running. Leave that reads Approved is refused for an earlier day whose rest would cover later work, so the helper reports that instead.
- The owner's reply to a request is on its card, but not in the mail or the Record form.
- Her mail is dropped if the relay is down for over three days. Anyone's mail can arrive twice if the server dies just as the relay takes it.
- Some lookalike names still pass, such as those with a Cyrillic "а" for "a", "rn" for "m", a mark that barely shows, or right-to-left letters that draw words in another order. So do names that were saved before they would have been refused. People shows the owner whose account is whose.
- Nothing caps what one person sends, and each report or request mails the owner. She can disable them, but has to answer or cross out their entries one by one. Tens of thousands of the longest entries on one tree would probably be too much for its screens and the garden's.
- Journal doesn't keep one day's work in order across trees.
- On a phone, Done's message lies over the tabs, and the longest names or species with no space in them can be wider than the screen.

## Stet's parts
The page uses the look, data_table, dialog, toasts, icons and avatar. It leaves out these:
- combobox's MultiSelect, since twelve months and a handful of jobs are quicker to tick when they're all in view.
- tooltips, since a warning has to be readable on a phone without hovering.
- tabs, since a tree's advice should be seen along with its dates.
- uploads, since this copy of Stet can't shrink a photo or remove where it was taken. Each tree is drawn instead.

## Putting it online
Stet's pages are experimental.

For a hosting service, run `stet release --verify --target x86_64-linux-gnu` and then `stet deploy docker`, which adds a Dockerfile and out/backup. Ship everything in out/, and give it these settings. `stet doc DEPLOY BACKUPS` has the rest.
- HOST=0.0.0.0 serves other machines, and PORT is 8080 by default. HOSTS lists the names that people call it by, separated by commas, such as notes.example.com or a router's nas.lan or nas.fritz.box. The server refuses any other, apart from an address or a local name such as localhost.
- STET_BEHIND_PROXY=https says that a proxy in front of it handles TLS. With no proxy, as on a local network, set it to `none`. Passwords and cookies then travel unencrypted.
- DATA is the folder that it saves in, which has to be on a disk that lasts. After the first start, set DATA_THERE=1, so that it won't start empty if that disk is missing. Back it up with `out/backup --from FOLDER --to NEW_FOLDER`, and never with cp.
- ADMIN_EMAIL and ADMIN_PASSWORD add the owner. Use an address that's hers, since its mail can reset the password. If she can't sign in, a new address adds another owner's account. Either account can disable the other.
- SMTP is the mail relay's HOST:PORT, and SMTP_LOGIN is user:password@HOST if it needs a login. MAIL_FROM is the sender's address, and SITE_URL is where a mail's links lead.
