# High Jump Card

This is a live scorer for the high jump. An official raises the bar and marks each try, athletes enter and pass from their phones, and anyone can watch. It calls the next jumper, says what a clearance would change, and explains how equal heights are separated. A shared first place can be settled by a jump-off, and the results can be downloaded for a spreadsheet. NOTES.md has the rules in full.

## Starting it
You need Stet, and Node 22.15 or later.

    ADMIN_EMAIL=you@example.com ADMIN_PASSWORD=a-long-password stet run --watch

Open http://127.0.0.1:8081, and sign in with that address and password. Other people join with a code that's mailed to them, though run like this the server prints its mail instead. Under **People**, officials invite and disable members, and admins make officials. Admins can demote or disable each other.

## Scoring a competition
Try the practice competition first.

1. Choose **Load a practice competition**. Lucía Ortega is called at 1.82. The screen says "Last try, with 2 misses carried from below" and "A clearance would lift Lucía Ortega from 5th to 2nd."
2. Press the O key, or **Cleared**. She is now 2nd with 1.82, with no misses at it and 3 up to it. Freya Lindqvist stays ahead, since she has only 1 miss up to it.

For a real one, choose **New competition**, add the athletes, go to the card and press **Set the bar**. Mark each try with O for cleared, X for missed or P for passed, and press **Raise the bar** when everyone has finished with a height. Choose a name under "Up next" to let that athlete jump out of turn, and **Undo** to remove a mistake. Once it's over, **Download results** appears, and so does **Start a jump-off** if first place is shared.

## What's proved
`stet prove` shows these for every input. They're about the server, so nothing on a screen is proved.

- **The card follows the rules.** A raise, a try, a pass or a retirement is accepted exactly when the rules allow it, and adds just its own mark to the card. Three misses in a row put an athlete out, and a pass is refused once the bar has left its height.
- **The places are right.** They go by best height, then misses at it, then misses up to it, and misses above an athlete's best never count. A jump-off follows its own rules, and reorders only those who shared first.
- **What's sent matches what's saved.** A competition's screen is sent the places, results and counts of misses that its saved entries give, and the right order of calls. The results sheet has the same places and results, and nothing that's typed can add a row or a column to it.
- **Only the right person writes on a card.** That's its official, or an athlete for their own pass or retirement. No entry is rewritten. A new one has to say how many entries the official has removed, so a late press can't undo a correction. That the page sends the count that it was showing is only tested.
- **Accounts stay private.** The card, the history and the results sheet's rows that a visitor or a member gets don't depend on which accounts other athletes have, and those rows don't depend on anyone's email address. That's about one call at a time, and the history does say when an athlete made an entry themselves.

The last three take Stet's store and its sign-in on trust, and no proof says that a call won't panic. Some rules are checked on every save instead of being proved, such as that a card's entries still replay. They're the `guard_rule`s in src/rules.stet.

## What's only tested
`stet test --scripts` covers the rest.

- The letters in each cell, which heights have a column, the forecasts, the sentences about ties and when a main competition is over are compared with a plain model of a paper card, over generated competitions.
- The screens are tested in scenes, with slow networks, restarts and several devices at once. That includes stopping a mark that may have been meant for another athlete, which only the page does, so a script that calls the server gets no such protection.
- Other tests cover the rule for names, right-to-left text and the first screen's lists. They also check that an opening height passes every planned height below it, and that no route gives an outsider an address.
- That no cell of the sheet begins with a formula is proved only by what Stet's csv library takes for one. Marking a formula behind spaces is tested, and no test opens a real spreadsheet.
- The largest competition, of 60 athletes at 40 heights and then a jump-off, is run through the built server.

## Limits
- Names on a start list have to differ by more than case, blanks and symbols, but look-alike letters, such as a Cyrillic А for a Latin A, still make them different. So do a small accent, punctuation, or a space in the middle of a word.
- An account's name and a club aren't checked as an athlete's name is. So an account can imitate someone else's in the list that an official picks from, and a club can be drawn backwards.
- A wrong mark at an earlier height may be impossible to put right by itself. The official then has to remove the later raises and tries one at a time, and enter them again.
- An opening height passes only the planned heights below it. If the official raises the bar to another one, the athlete is called there.
- A pass from a slow phone can arrive after the official has entered the same pass and taken it back, and it then stands again.
- If the last athlete to jump passes from their phone, **Raise the bar** takes the place of the marks, so a tap that was meant for **Missed** can raise it.
- On a phone, the card cuts a name to about 14 letters.
- A printed card loses its last columns with no warning, as it does with 14 heights on upright A4.
- The results sheet doesn't mark a formula that follows a no-break space, or a separator and a space, as in `Ann; =1+1`. A spreadsheet that splits at semicolons and drops spaces could run that one.
- Nor does it mark a name or a club that looks like a date, such as `May 1`, so a spreadsheet may turn it into one.
- A competition whose date or stage changes while someone pages through the first screen may be on two of their pages, or on none.

## Reading the code
Start with src/jumper.stet, src/card.stet, src/jump_off.stet and src/ranking.stet, which are the sport's rules as plain functions. src/state.stet is what's saved, src/rules.stet is what every save has to follow, and src/access.stet says who may do what. The page is in site/src/, where competition_screen.stet is the main screen, and marking.stet decides whether a mark is sent. The tests are in src/, and the helpers that they share are in src/helpers/.

The page uses Stet's data table, sortable list, dialogs, menus, combobox, shortcuts and toasts. It leaves out tabs, so that the card and its explanations can be read together, and tooltips, since most people will watch on a phone. It leaves out `calls.deciding_on` for the marks, since that misses a change which comes with the answer to a save, or after Back. The history gives the time of day in place of `relative_time`, as a results sheet would.

## Putting it online
Stet's pages are experimental, and `stet doc KNOWN.pages` lists their known bugs.

For a hosting service, run `stet release --verify --target x86_64-linux-gnu` and then `stet deploy docker`, which adds a Dockerfile and out/backup. Ship everything in out/, and give it these settings. `stet doc DEPLOY BACKUPS` has the rest.
- HOST=0.0.0.0 serves other machines, and PORT is 8080 by default. HOSTS lists the names that people call it by, separated by commas, such as notes.example.com or a router's nas.lan or nas.fritz.box. The server refuses any other, apart from an address or a local name such as localhost.
- STET_BEHIND_PROXY=https says that a proxy in front of it handles TLS. With no proxy, as on a local network, set it to `none`. Passwords and cookies then travel unencrypted.
- DATA is the folder that it saves in, which has to be on a disk that lasts. After the first start, set DATA_THERE=1, so that it won't start empty if that disk is missing. Back it up with `out/backup --from FOLDER --to NEW_FOLDER`, and never with cp.
- ADMIN_EMAIL and ADMIN_PASSWORD add an admin. Use an address that's yours, since its mail can reset the password. If no admin can sign in, a new address adds another.
- SMTP is the mail relay's HOST:PORT, and SMTP_LOGIN is user:password@HOST if it needs a login. MAIL_FROM is the sender's address, and SITE_URL is where a mail's links lead.
