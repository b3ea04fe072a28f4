# High Jump Card

A live scorer for the high jump. The official raises the bar and marks each try, athletes enter and pass from their phones, and anyone can watch. It calls the next jumper, says what a clearance would change, and explains how equal heights are separated. NOTES.md has its rules.

## Starting it

    ADMIN_EMAIL=you@example.com ADMIN_PASSWORD=a-long-password stet run --watch

Open http://127.0.0.1:8081, sign in with those, and choose **Load a practice competition** or **New competition**. While scoring, the keys O, X and P mark a clearance, a miss and a pass. This needs Node 22.15 or later, and prints any mail instead of sending it.

Anyone can join, with a code that's mailed to them. Under People, officials invite members and disable them, and admins make officials. Admins can demote or disable each other.

## What's proved
`stet prove` shows these for every input:
- An athlete is out exactly when their last three tries were misses, at whatever heights, and takes no try after that. A pass gives no tries back.
- A try is accepted exactly when the athlete is still in and hasn't cleared or passed the bar's height. The same goes for a pass, which may also be for a greater height, and never for one that the bar has left. Nothing is accepted once the official has ended the competition.
- The bar only goes up, and only when nobody is still to jump.
- Just those who are still to jump are called, and those with fewer misses at this height come first.
- Places follow best height, then misses at it, then misses up to it. Only athletes who are level on all three share one.
- Misses above an athlete's best height don't change their score, and no entry but a clearance changes anyone's place.
- Whatever mutation is called, only the athlete or the official enters a pass or a retirement, and only the official enters anything else. No entry is rewritten, and only the official removes one, apart from an athlete's own pass.
- Only its official changes a competition or its start list, apart from an admin handing it over, and members entering or withdrawing themselves.

The last two take Stet's store on trust. The others are about the card, which is worked out by replaying the saved entries. These are checked on every save, and not proved: that the entries still replay, even after a correction, that the start list is fixed once the bar is set, and that an athlete takes back a pass only before the bar arrives.

## What's only tested
`stet test --scripts` covers the rest:
- The places' numbers, the start order within a round, and the place that a clearance would earn, against a plain model of a paper card (src/paper.tests).
- That a press saves the try that it names, and only once, with two devices, a lost reply or a restart.
- Everything on the screens, including the sentences that explain ties.
- That only officials see email addresses and athletes' accounts. No table is `Private`, since the cards are public.
- The largest competition, of 60 athletes at 40 heights, through the built server (test/largest.py).

## Reading the code
Start with src/jumper.stet, src/card.stet and src/ranking.stet, which are the sport's rules as plain functions. src/state.stet is what's saved, src/rules.stet is what every save has to follow, and src/access.stet says who may do what. The page is in site/src/, where competition_screen.stet is the main screen.

The page uses Stet's data table, sortable list, dialogs, menus, combobox, shortcuts and toasts. It leaves out tabs, so that the card and its explanations can be read together, and tooltips, since most people will watch on a phone. The history gives the time of day in place of `relative_time`, as a results sheet would.

## Putting it online
Stet's pages are experimental, and `stet doc KNOWN.pages` lists their known bugs.

For a hosting service, run `stet release --verify --target x86_64-linux-gnu` and then `stet deploy docker`, which adds a Dockerfile and out/backup. Ship everything in out/, and give it these settings. `stet doc DEPLOY BACKUPS` has the rest.
- HOST=0.0.0.0 serves other machines, and PORT is 8080 by default. HOSTS lists the names that people call it by, separated by commas, such as notes.example.com or a router's nas.lan or nas.fritz.box. The server refuses any other, apart from an address or a local name such as localhost.
- STET_BEHIND_PROXY=https says that a proxy in front of it handles TLS. With no proxy, as on a local network, set it to `none`. Passwords and cookies then travel unencrypted.
- DATA is the folder that it saves in, which has to be on a disk that lasts. After the first start, set DATA_THERE=1, so that it won't start empty if that disk is missing. Back it up with `out/backup --from FOLDER --to NEW_FOLDER`, and never with cp.
- ADMIN_EMAIL and ADMIN_PASSWORD add an admin. Use an address that's yours, since its mail can reset the password. If no admin can sign in, a new address adds another.
- SMTP is the mail relay's HOST:PORT, and SMTP_LOGIN is user:password@HOST if it needs a login. MAIL_FROM is the sender's address, and SITE_URL is where a mail's links lead.
