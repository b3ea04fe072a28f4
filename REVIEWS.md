# Reviews

## 2027-01-09, of 3570509
Two bugs, both narrow. I found no wrong place, result or sheet, no lost entry, no leak and no panic.

### What I tried
- **Through the built server:** 2,281 random competitions, with passes, retirements, jump-offs, choices, corrections and withdrawals. After each step I worked out the main competition's places, tries and counts from the history, and compared the board and the sheet with them. Also twelve presses of one try at once, a visitor's and a rival's calls, a kill and restart, odd heights, dates, names and clubs, and deleting a card with 2,300 passes.
- **On the page:** double presses, the scoring keys inside menus and dialogs, slow and lost requests, going offline, a hand-over and a deletion while scoring, and pictures at phone and desktop widths.
- There was no spreadsheet here to open the sheet in.

### Bugs
**1. If an athlete passes while something else of the official's is being saved, the next mark goes to another athlete and isn't stopped.**
- *Input.* Ann, Bo and Cy start in that order, the bar is at 1.50, and Ann is called. The official chooses "Pass ahead or retire", Cy, "Pass 1.60" and "Done", and that request takes 4 s to arrive. Meanwhile Ann passes 1.50 from her own phone, and the official's screen still calls her. Some seconds later the official presses "Missed". In a scene, that's `started_meet()` and `tab.set_network(:late_request(4s), only: "/_calls/passes/pass")`.
- *Right answer.* The press saves nothing and the screen says why. NOTES.md: "If something done elsewhere changes which try is called, the official's next mark is stopped once". It is stopped when Ann passes before the save.
- *What happened.* "Bo missed 1.50 on the 1st try" was saved, with no warning. It's the same in Chromium, and with `:lost_reply(1)` or `:lost_request(2)`.

**2. A member can enter under a name that's invisible, or that differs from a rival's only by a blank.**
- *Input.* Ann of Harriers is on the start list. One member enters as "Ann" followed by U+2800, the blank Braille pattern, with the club Harriers. Another enters as U+2800 alone.
- *Right answer.* Both are refused. NOTES.md: "Case, spacing and invisible characters don't make a name different. A name can't be all invisible".
- *What happened.* Both were accepted. In Chromium the card has two lines that read "Ann, Harriers" and one with no name, and the history says " missed 1.55 on the 3rd try, and is out".

### For the owner to decide
- **Look-alike letters.** A member can enter as "Аnn", with a Cyrillic А, beside Ann. README.md names this gap. The official then calls two athletes who can't be told apart.
- **A formula after a separator and a space isn't marked.** The club `Ann; =1+1` is written as it was typed, though `Ann;=1+1` and ` =1+1` both get apostrophes. A CSV reader that was set to split at semicolons and drop spaces gave a cell beginning `=1+1`. A formula after a no-break space isn't marked either. Read with commas, no cell began with one.
- **A name or a club that looks like a date isn't marked,** such as `May 1` or `MAR12`. NOTES.md promises an apostrophe wherever a spreadsheet would change the value, and the csv library's guide says that MAR12 is read as a date.
- **A slow pass can undo taking it back.** Ann presses "Pass 1.55" on a slow phone. The official enters that pass for her, and then takes it back. Her request arrives, and she has passed 1.55 again. That follows from "Taking back a pass isn't a correction", but she loses the height if nobody notices before the bar gets there.
- **An account's name isn't checked as an athlete's is.** Someone joined from another address as `Ann (ann@example.com)` followed by U+202E, which reverses the text after it. Officials pick an athlete's account from labels of the form "name (address)", so they could give Ann's passes to the wrong person. A club can have U+202E too, and is then drawn backwards.

## 2027-01-09, a second review, of 2790910
Two more bugs, both narrow and both on the page. I found no wrong place, result or sheet, no lost entry, no leak and no panic. The code hasn't changed since the review above, so I didn't try its findings again.

### What I tried
- **Jump-offs:** 600 random ones through the built server, some at 0.50 and 3.00, with retirements, choices, ends and corrections. After each of 13,231 steps, the places, results, bar, calls and forecasts of a win agreed with my own model. Every Remove that was offered and tried was accepted.
- **Accounts:** inviting a member or an invited official again, joining while invited, demoting and disabling, a new ADMIN_EMAIL, and addresses that look like formulas in the sheet.
- **Data and load:** upgrading the data of 730f936 with a page still open, and a journal that's cut short, damaged or missing, which stops the server from starting. Bad and stale cursors on the first screen. Hundreds of waiting spectators on a card of 60 athletes at 20 heights, where a mark still took under 30 ms.
- **In Chromium:** the downloaded file's bytes, the set-up forms, the keys after each kind of press, Back, taps, questions that are open while the card changes, sorting, long and right-to-left names, and printing.

### Bugs
**1. After the browser's Back, the screen calls one athlete, changes to another, and doesn't stop the official's next mark.**
- *Input.* Ann, Bo and Cy start in that order, the bar is at 1.50, and Ann is called. The official opens "Set-up", or the first screen. Ann passes 1.50 from her own phone. The official goes Back, on a network where each call takes 2 s. The screen says that Ann is jumping for about that long, and then changes to Bo. The official clicks "Missed", 0.2 to 5 s later. It's the same if Ann passes just after the Back.
- *Right answer.* The click saves nothing and the screen says why. NOTES.md: "If something done elsewhere changes which try is called, the official's next mark is stopped once". It is stopped if they never left the screen, or if Ann passes once it has caught up.
- *What happened.* In Chromium, "Bo missed 1.50 on the 1st try" was saved, with no warning. Unlike bug 1 above, no save of the official's was under way.

**2. A name in a right-to-left script breaks the place in its forecast.**
- *Input.* Ann, Bo and דנה כהן start in that order, and a fourth athlete after them. At 1.50 Ann and Bo clear, and the other two miss once. A visitor opens the competition.
- *Right answer.* It reads "A clearance would put NAME 3rd." SPEC.md has spectators see what a clearance would change, and the start list takes names in any script.
- *What happened.* Chromium draws "A clearance would put 3 NAMErd.", with the digit before the name and "rd" joined to its other end. The server's text is right, so it shows only in a picture.

### For the owner to decide
- **A printed card loses its last columns, with no warning.** On upright A4, with two athletes and 14 heights, both counts of misses were left off. With 18 heights, so were the three highest and "Best". The page has styles for printing, but nothing promises it.
- **A tap that's meant for "Missed" can raise the bar.** If the last athlete who is due passes from their phone, "Raise the bar" takes that button's place. A tap 0.4 s later was stopped, but one a second later raised the bar. Until that's undone, nobody can take back a pass for the new height.
- **A mark that's pressed while the last is being saved is dropped, with no message.** With saves that take 1.5 s, the keys X and then O, 0.9 s apart, saved only Ann's miss. The buttons are dimmed meanwhile, but an official who is watching the bar would give the next mark to the wrong athlete.
- **An opening height doesn't cover a height that wasn't planned,** as NOTES.md says. Ann comes in at 1.60, the official raises the bar from 1.50 to 1.53, and she's called first there. She may have left the runway, and be given misses.
- **A wrong mark at an earlier height can't be put right by itself.** In the practice competition, removing "Amara Okafor cleared 1.70 on the 1st try" is refused, since later entries depend on it. To make it XO, the official has to remove every later raise and try, one at a time, and enter them again from memory.
- **On a phone, the card cuts a name to about 14 letters.** Maria Fernanda de los Santos Rodríguez and Maria Fernanda de los Santos Ramírez are both "Maria Fernanda…" there.
