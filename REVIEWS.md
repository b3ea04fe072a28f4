# Reviews

## 2027-01-09, of 3570509
Two bugs, both narrow. I found no wrong place, result or sheet, no lost entry, no leak and no panic.

### What I tried
- **Through the built server:** 2,281 random competitions, with passes, retirements, jump-offs, choices, corrections and withdrawals. After each step I worked out the main competition's places, tries and counts from the history, and compared the board and the sheet with them. Also twelve presses of one try at once, a visitor's and a rival's calls, a kill and restart, odd heights, dates, names and clubs, and deleting a card with 2,300 passes.
- **On the page:** double presses, the scoring keys inside menus and dialogs, slow and lost requests, going offline, a hand-over and a deletion while scoring, and pictures at phone and desktop widths.
- There was no spreadsheet here to open the sheet in.

### Bugs
**1. If an athlete passes while something else of the official's is being saved, the next mark goes to another athlete and isn't stopped.**
- *Input.* Ann, Bo and Cy start in that order, the bar is at 1.50, and Ann is called. The official chooses "Pass ahead or retire", Cy, "Pass 1.60" and "Done", and that request takes 4 s to arrive. Meanwhile Ann passes 1.50 from her own phone, and the official's screen still calls her. Some seconds later the official presses "Missed". In a scene, that's `started_meet()` and `tab.set_network(:late_request(4s), only: "/_calls/passes/pass")`.
- *Right answer.* The press saves nothing and the screen says why. NOTES.md: "If something done elsewhere changes which try is called, the official's next mark is stopped once". It is stopped when Ann passes before the save.
- *What happened.* "Bo missed 1.50 on the 1st try" was saved, with no warning. It's the same in Chromium, and with `:lost_reply(1)` or `:lost_request(2)`.

**2. A member can enter under a name that's invisible, or that differs from a rival's only by a blank.**
- *Input.* Ann of Harriers is on the start list. One member enters as "Ann" followed by U+2800, the blank Braille pattern, with the club Harriers. Another enters as U+2800 alone.
- *Right answer.* Both are refused. NOTES.md: "Case, spacing and invisible characters don't make a name different. A name can't be all invisible".
- *What happened.* Both were accepted. In Chromium the card has two lines that read "Ann, Harriers" and one with no name, and the history says " missed 1.55 on the 3rd try, and is out".

### For the owner to decide
- **Look-alike letters.** A member can enter as "Аnn", with a Cyrillic А, beside Ann. README.md names this gap. The official then calls two athletes who can't be told apart.
- **A formula after a separator and a space isn't marked.** The club `Ann; =1+1` is written as it was typed, though `Ann;=1+1` and ` =1+1` both get apostrophes. A CSV reader that was set to split at semicolons and drop spaces gave a cell beginning `=1+1`. A formula after a no-break space isn't marked either. Read with commas, no cell began with one.
- **A name or a club that looks like a date isn't marked,** such as `May 1` or `MAR12`. NOTES.md promises an apostrophe wherever a spreadsheet would change the value, and the csv library's guide says that MAR12 is read as a date.
- **A slow pass can undo taking it back.** Ann presses "Pass 1.55" on a slow phone. The official enters that pass for her, and then takes it back. Her request arrives, and she has passed 1.55 again. That follows from "Taking back a pass isn't a correction", but she loses the height if nobody notices before the bar gets there.
- **An account's name isn't checked as an athlete's is.** Someone joined from another address as `Ann (ann@example.com)` followed by U+202E, which reverses the text after it. Officials pick an athlete's account from labels of the form "name (address)", so they could give Ann's passes to the wrong person. A club can have U+202E too, and is then drawn backwards.
