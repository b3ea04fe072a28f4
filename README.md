# High Jump Card

A live scorer for the high jump. The official raises the bar and marks each try, athletes enter and pass from their phones, and anyone can watch. It calls the next jumper, says what a clearance would change, and explains how equal heights are separated. If first place is shared at the end, the official can settle it with a jump-off. Once it's over, anyone can download the results for a spreadsheet, though only officials and admins get the athletes' email addresses in it. NOTES.md has its rules.

## Starting it

    ADMIN_EMAIL=you@example.com ADMIN_PASSWORD=a-long-password stet run --watch

Open http://127.0.0.1:8081, sign in with those, and choose **Load a practice competition** or **New competition**. While scoring, the keys O, X and P mark a clearance, a miss and a pass. This needs Node 22.15 or later, and prints any mail instead of sending it.

Anyone can join, with a code that's mailed to them. Under People, officials invite members and disable them, and admins make officials. Admins can demote or disable each other.

## What's proved
`stet prove` shows these for every input. They stop at what the server sends, so nothing on a screen is proved.

An *entry* is a raise, a try, a pass, a retirement, the start of a jump-off or the end. A *correction* is the official's removal of one. A *choice* is the official bringing an athlete forward to jump next. The *board* is what the server sends for a competition's screen.

**The main competition** (src/jumper.stet, src/card.stet, src/ranking.stet)
- An athlete is out exactly when their last three tries were misses, at whatever heights, and takes no try after that. A pass gives no tries back.
- A try is accepted exactly when the athlete is still in and hasn't cleared or passed the bar's height. The same goes for a pass, which may also be for a greater height, and never for one that the bar has left.
- The bar only goes up, and it may exactly when someone is still in and nobody is still to jump.
- Once the bar is set, anyone who is still in can retire, and the competition can be ended unless a jump-off has been won. Nothing is accepted after the end.
- An entry adds its one mark to the card and changes nothing else, so a pass is for that height and no other.
- Just those who are still to jump are called. Those with fewer misses at this height come first, and then it goes by start order. An athlete whom the official has brought forward goes before them all, and the rest keep their order.
- Places follow best height, then misses at it, then misses up to it. An athlete's place is one more than the number who are ahead, so only those who are level on all three share one.
- Misses above an athlete's best height don't change their score, and no entry but a clearance changes anyone's place.

**A jump-off** (src/jump_off.stet, src/card.stet, src/ranking.stet)
- One can be started exactly when nobody is still in, first place is shared by someone who hasn't retired, and the competition has had neither its end nor a jump-off. It's between just those who shared first, and any who had retired are marked as retiring in round 1. That round is at the first height that the bar was raised to above their best.
- A try or a retirement is accepted exactly when it's for the round that's under way, the athlete is still to jump in it and has a rival left. It adds that one mark to that round, so nobody has two in a round. No raise or pass is accepted.
- The next round begins exactly when everyone has jumped or retired and two are left. It's 2 cm higher and without those who missed if anyone cleared, and otherwise 2 cm lower, within 0.50 and 3.00.
- Just those who are still to jump in the round are called, in start order apart from the official's choice.
- Its athletes are placed by who is left, then by a later round of leaving, then by a miss ahead of a retirement. None falls behind anyone who didn't share first. It changes nobody else's place, and no mark or count of the main competition.
- An athlete's result is the greater of their best height and their highest clearance in a finished round.

**From what's saved to what's served** (src/transcript.stet, src/state.stet, src/board.stet)
- A competition's card has just its saved athletes, and shows just what its saved entries say. There's a card only if each entry was allowed in its turn.
- The board has one line for each athlete, in order of place and then of the start list. It has their own name, place, result, best height, counts of misses and tries left, and says whether they're out or still to jump.
- The board has the right height for the bar and for each round of a jump-off, and offers a jump-off exactly when the rules allow one.
- Whoever asks for the board, it calls the same tries, in the order above. Each is by someone who is still to jump at the bar's height, or in the jump-off's round. The name and the tries left that are shown with a call are only tested.
- The leaders that are listed for a competition are just those in first place.

**Entering something** (src/scoring.stet, src/passes.stet)
- An entry is accepted exactly when the right person sends it, the rules allow it and it's up to date. It's saved as theirs, and no other entry changes. A pass has to be for the bar's height or a planned one.
- To be up to date, it has to say how many corrections the competition has had, which the board gives. A try also has to say which it is at that height, or in a jump-off its round and that round's height. That the page sends what it showed when the button was pressed is only tested.
- A pass can be taken back exactly until the bar reaches it, a jump-off starts or the competition is ended, and no other entry goes with it. That doesn't count as a correction.
- A correction removes one entry, and is counted for that competition alone. It's accepted exactly when the official sends it, no jump-off locks that entry, and the entries that are left follow the rules. A jump-off locks everything from before it, its start once it has another entry, and a round's entries once a later round has one.
- A choice is accepted exactly when the official makes it for a try that could be recorded, and changes no entry.
- A choice is ended by these entries and no others: that athlete's try, their pass of the bar's height, their retirement, a rival's retirement that wins them a jump-off, and the end. A correction ends it exactly when it removes one of their tries or the latest raise, or undoes their round of a jump-off. No correction makes a choice.
- Choosing an opening height has to be up to date too, and adds nothing but that athlete's passes for lower heights. That it adds all of them, and what it does to a choice, are only tested.

**The results sheet** (src/sheet.stet)
- There's one exactly when the board says that the competition is over.
- It has a row for each athlete, with the same order, name, place, result and letters as the board. Every row has as many cells as the headings. What the headings say, and the email and counts of misses, are only tested.
- Whatever its cells hold, the file reads back as just those rows and cells, apart from added apostrophes.
- No cell begins with what Stet's csv library takes for a formula. That leaves out a formula behind spaces. Marking one at the start of a name or a club is only tested, and one further in, as in `Ann; =A1`, isn't marked. No test opens a real spreadsheet.

**Every change that's saved,** even by code that's added later (src/rules.stet)
- Only the athlete or the official enters a pass or a retirement, and only the official enters anything else. No entry is rewritten, and only the official removes one, apart from an athlete's own pass.
- A pass is saved only for the bar's height or a planned one, and never for one that the bar has left. Only the official removes one that the bar has reached.
- Only its official changes a competition or its start list, apart from an admin handing it over, and members withdrawing or, if the official allows it, entering themselves.
- Only its official brings an athlete forward, and only they or that athlete can end the choice, unless the same change leaves the competition over.
- Removing an entry counts as a correction, unless it's a pass that the bar hasn't reached. The count of corrections never comes down.
- While the bar is set, no athlete is added, moved or removed, unless the whole competition is deleted. The official can unset it, by removing every raise.

**Who can learn what** (src/privacy.stet)
- Which accounts other athletes have makes no difference to what a visitor or a member is sent, refusals included. That's proved of the board, the history, the set-up, the results sheet's rows and each competition in the list, and of the answer to entering, withdrawing, passing, taking back a pass and retiring. It's about one call at a time, and not about timing. The history does say when an athlete made an entry themselves, which shows that they have some account.
- Only src/people.stet and the sign-in code can look up an account, which is where an email address is. The compiler checks that, by package.stet. No address makes any difference to the rows of a visitor's or a member's results sheet. That the rest of those files give an address to nobody but officials is only tested.

**What the proofs leave out**
- When a competition counts as over is proved only for a jump-off. That any other is over just when it has been ended, or everyone is out or has retired, is only tested. The sheet and the final result both depend on that.
- On the board and the sheet alike, these are only tested: the letters in a cell, which heights have a column, clubs, and writing a height as 1.55. So are every forecast and sentence, and the height on the first screen.
- All but the first two groups take Stet's store and its sign-in on trust, including that entries are kept in the order that they were made. No proof says that a call won't panic.

## What's checked on every save
A change that breaks one of these is refused. They aren't proved.
- Every card still replays from its entries. The board would panic on one that didn't.
- An athlete who is brought forward is still to jump at the bar's height, or in the jump-off's round.
- No entry that a jump-off locks is removed, unless the whole competition is deleted.
- Every athlete and entry belongs to a competition, and no account is on a start list twice.
- Only an official sets someone else's name, and no account is deleted while it's an athlete's or an official's.

## What's only tested
`stet test --scripts` covers the rest:
- Every cell, every sentence about a tie and every forecast, against a plain model of a paper card (src/paper.tests). The generated competitions have early passes, passes taken back, retirements, jump-offs and corrections. Some go through the server, with opening heights, jumps out of turn and restarts, and some are watched on four screens at once (src/playing.tests).
- The results sheet's every cell, against the same paper card and with awkward names (src/sheet.tests), and when its button is offered and what it saves (src/downloading.tests).
- That each of the store's rules refuses what it should (src/state.tests), since a rule that allows too much is proved too.
- That a try is saved only once, with two devices, a lost reply, a restart or a correction in between.
- That the official's next mark is stopped once when something done elsewhere has changed the call, and not for their own acts. Drawn acts race each other on slow and lossy networks, and across the browser's Back (src/stray_marks.tests). The page does the stopping, so a script that calls the server gets none.
- That each mark which is dropped during a save is named, whether it came by key, click or tap (src/dropped_marks.tests).
- That a right-to-left name or club leaves the words around it in order. Scenes look for one that's loose in a sentence (src/right_to_left.tests), and test/right_to_left.py measures how Chromium draws a forecast and a line of the history.
- That a name on a start list has a visible letter or digit, and differs from the others by more than case, blanks and symbols (src/start_list.tests). That's the limit: look-alike letters, such as a Cyrillic А for a Latin A, still make names different, and so do a small accent, punctuation, or a space in the middle of a word.
- The start list's size, and that a competition is handed only to an official.
- Which competitions are in each group of the first screen and its later pages, and their order (src/first_screen.tests). One whose date or stage changes while someone goes from page to page may be on two of their pages, or on none.
- Everything on the screens, including that a jump-off offers no control that it would refuse, and the history's wording.
- That no route shows an outsider an email address or an athlete's account (src/access.tests). That includes the routes which the proofs leave out, and any that are added. No table is `Private`, since the cards are public.
- The largest competition, of 60 athletes at 40 heights and then a jump-off between 59, with its results sheets, and a list of 1,000 competitions, through the built server (test/largest.py).

## Reading the code
Start with src/jumper.stet, src/card.stet, src/jump_off.stet and src/ranking.stet, which are the sport's rules as plain functions. src/state.stet is what's saved, src/rules.stet is what every save has to follow, and src/access.stet says who may do what. The page is in site/src/, where competition_screen.stet is the main screen, and marking.stet decides whether a mark is sent.

The page uses Stet's data table, sortable list, dialogs, menus, combobox, shortcuts and toasts. It leaves out tabs, so that the card and its explanations can be read together, and tooltips, since most people will watch on a phone. It leaves out `calls.deciding_on` for the marks, since that misses a change which comes with the answer to a save, or after Back. The history gives the time of day in place of `relative_time`, as a results sheet would.

## Putting it online
Stet's pages are experimental, and `stet doc KNOWN.pages` lists their known bugs.

For a hosting service, run `stet release --verify --target x86_64-linux-gnu` and then `stet deploy docker`, which adds a Dockerfile and out/backup. Ship everything in out/, and give it these settings. `stet doc DEPLOY BACKUPS` has the rest.
- HOST=0.0.0.0 serves other machines, and PORT is 8080 by default. HOSTS lists the names that people call it by, separated by commas, such as notes.example.com or a router's nas.lan or nas.fritz.box. The server refuses any other, apart from an address or a local name such as localhost.
- STET_BEHIND_PROXY=https says that a proxy in front of it handles TLS. With no proxy, as on a local network, set it to `none`. Passwords and cookies then travel unencrypted.
- DATA is the folder that it saves in, which has to be on a disk that lasts. After the first start, set DATA_THERE=1, so that it won't start empty if that disk is missing. Back it up with `out/backup --from FOLDER --to NEW_FOLDER`, and never with cp.
- ADMIN_EMAIL and ADMIN_PASSWORD add an admin. Use an address that's yours, since its mail can reset the password. If no admin can sign in, a new address adds another.
- SMTP is the mail relay's HOST:PORT, and SMTP_LOGIN is user:password@HOST if it needs a login. MAIL_FROM is the sender's address, and SITE_URL is where a mail's links lead.
