# Let the Tree Rest

A bonsai care record for one garden. The owner defines each job, the months that suit it and how long a tree rests afterward. Her family and her teacher record what they do. For each tree, the app shows the earliest date for every job, and warns when doing one today would make another miss its season. Work during a rest is put to the owner.

[NOTES.md](NOTES.md) has the open questions, who may do what, and the rules.

## Starting it

    ADMIN_EMAIL=you@example.com ADMIN_PASSWORD=choose-a-password stet run --watch

Open http://127.0.0.1:8081 and sign in with those, as the owner. An empty garden offers some usual jobs and sample trees. Invite others from People. With no mail settings, each invitation's link is printed in the terminal. This and the tests need Node 22.15 or later.

    stet test --scripts    # runs the tests, and opens the built server's page in Chromium
    stet prove             # proves the claims
    stet accept            # records the saved types, after they change

Start reading at src/planning.stet, which works out the dates, and src/state.stet, which has the data and its rules. src/access.stet says who may do what, and the screens are in site/src/.

## What's proved
These trust Stet's store and sign-in, and are about calls that return.

- A suggested date is in one of its job's months, isn't before today, and is after the end of every rest in the tree's journal that isn't crossed out. No earlier day would do.
- If doing one of a tree's jobs today would make another miss its season, there's a warning that names the other. No warning is a false alarm.
- A helper's or a teacher's entry that falls in a rest, or whose own rest covers later work, is either saved as not yet approved, or uses up leave that names that person, job, tree and rest. Only the owner can give leave or approve an entry.
- A new entry is in its author's name, isn't dated in the future, and has its job's full rest.
- An entry is never removed or edited, except that the owner can answer it, and it can be crossed out by her or, for 15 minutes, by its author.
- Only the owner changes the jobs, the trees and her private notes. Only she and a teacher leave advice, each in their own name.
- One function alone can open a private note, and it refuses any rank below the owner's.

The rules about saved data are proved of every mutation, and are also checked on every save.

## What's only tested
- Working out today's date in Saitama, which jobs a tree needs, and the new date in a warning.
- That allowed work is accepted, and that the owner's approval covers only the rests that she was shown.
- That nobody else's replies give away a private note or an email address, and that strangers and people who have left see nothing.
- All that the page shows, the mail, and what happens when people act at once, a reply is lost or the server restarts.

No rule can tell whether a helper gave the true day.

## Stet's parts
The page uses the look, data_table, dialog, toasts, icons and avatar. It leaves out these:
- combobox's MultiSelect, since twelve months and a handful of jobs are quicker to tick when they're all in view.
- tooltips, since a warning has to be readable on a phone without hovering.
- tabs, since a tree's advice should be seen along with its dates.
- uploads, since this copy of Stet can't shrink a photo or remove where it was taken. Each tree is drawn instead.

## Putting it online
Stet's pages are experimental.

For a hosting service, run `stet release --verify --target x86_64-linux-gnu` and then `stet deploy docker`, which adds a Dockerfile and out/backup. Ship everything in out/, and give it these settings. `stet doc DEPLOY BACKUPS` has the rest.
- HOST=0.0.0.0 serves other machines, and PORT is 8080 by default. HOSTS lists the names that people call it by, separated by commas, such as notes.example.com or a router's nas.lan or nas.fritz.box. The server refuses any other, apart from an address or a local name such as localhost.
- STET_BEHIND_PROXY=https says that a proxy in front of it handles TLS. With no proxy, as on a local network, set it to `none`. Passwords and cookies then travel unencrypted.
- DATA is the folder that it saves in, which has to be on a disk that lasts. After the first start, set DATA_THERE=1, so that it won't start empty if that disk is missing. Back it up with `out/backup --from FOLDER --to NEW_FOLDER`, and never with cp.
- ADMIN_EMAIL and ADMIN_PASSWORD add the owner. Use an address that's hers, since its mail can reset the password. If she can't sign in, a new address adds another owner's account. Either account can disable the other.
- SMTP is the mail relay's HOST:PORT, and SMTP_LOGIN is user:password@HOST if it needs a login. MAIL_FROM is the sender's address, and SITE_URL is where a mail's links lead.
