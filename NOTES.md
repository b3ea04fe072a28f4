# Notes

## Rules that always hold
Who may do what:
- Anyone may see every competition and its card, with its athletes' names and clubs, and needs no account. Only officials and admins see email addresses, or which account an athlete has.
- Only an official or an admin can create a competition, and is then *its* official. It has one at a time, and only they or an admin can hand it to another official.
- Only its official can change a competition or write on its card, with three exceptions. A member may enter or withdraw themselves. An athlete may enter their own pass or retirement. They may also take back their own pass for a height that the bar hasn't reached, unless there's a jump-off.

The main competition, which is all that comes before a jump-off:
- The bar only goes up, and only when nobody is still to jump at its height. Nobody jumps at a height that they've cleared or passed, and a pass for a height that the bar has left is refused.
- Three misses in a row put an athlete out, and they jump no more. Misses in a row carry across heights and passes, until a clearance resets them.
- Athletes are ranked by best height, then fewest misses at that height, then fewest misses up to and including it. Misses above an athlete's best height never affect their place.

Jump-offs and corrections:
- A jump-off only orders those who shared first, and never changes anyone else's place, or any mark or count of the main competition. Nobody has two tries in a round, and no try counts in another round, even at the same height.
- Nothing on a card is rewritten. A *correction* is the official's removal of an entry. It never leaves a card that breaks these rules, or removes anything from before a jump-off that stands.

Marking:
- Every screen that's up to date calls the same athlete, who is still to jump at the bar's height, or in the jump-off's round.
- A try is recorded once, however many times or from however many devices it's sent. Nothing that was pressed before a correction was shown is saved after it as an entry on that card.
- If something done elsewhere changes the try that the official's screen calls, their next mark is stopped once, whatever that screen was saving or loading. Once they've chosen who jumps or raised the bar, it isn't stopped for an earlier change.
- A mark that's pressed while the last mark or a choice is being saved saves nothing, and the official is told so, unless it's a double press.

Lists:
- Every name that's put on a start list can be seen, and differs from the others by more than blanks.
- The first screen and its later pages list every competition exactly once, and no number of competitions in one group pushes another group's off the first screen.
- The results sheet lists every athlete once, with the place, result and marks that the app gives them at that moment. Nothing that's typed as a name or a club can add a row or a column, or run as a formula.

## Other rules
Setting up:
- Heights are whole centimetres, from 0.50 m to 3.00 m. A competition has up to 60 athletes and 40 planned heights. Its date is only a label, and its official can delete it at any time.
- The start list is fixed once the bar is set, though the official can still correct a name, a club or an account. An account has at most one place on it.
- A new or changed name needs a visible letter or digit, in any script, and can't have control characters, such as those that reverse text. One that's already saved stays. When names are compared, a symbol or a private or unassigned character counts as a space.
- An invitation can be disabled but not deleted while its account is an athlete's or a competition's official's. An official who loses that role can no longer change their competitions.

Jumping:
- At each height, everyone is called for their first try in start order, then their second, then their third. The official can record a try out of turn, and can raise the bar to a height that isn't planned.
- The official can choose any athlete who is still to jump, who is then called first. A new choice replaces the last. It isn't an entry, so it's in neither the history nor Undo. It ends for good when that try is recorded, the athlete passes the height or retires, the competition is over, one of their tries or the latest raise is removed, or its round of a jump-off is undone. It outlasts anything else, including a restart.
- A pass is for the bar's height or a planned one, and gives up the rest of that height, even after a miss.
- An athlete who has cleared nothing has no place, and athletes who are level on all three tests share one.
- A competition is over when everyone is out or has retired, or when the official ends it. The last athlete left in the main competition may go on jumping.

Corrections and stopped marks:
- The official can remove any entry that the later ones don't depend on. Removing a raise puts the bar back, removing the only one frees the start list, and removing the end reopens the competition. Taking back a pass isn't a correction.
- An entry or a choice from a screen that hadn't shown the latest correction is refused with a request to check the card, and pressing again works. Where a question is asked first, it's the press that opened it that counts.
- What the official does on a screen doesn't stop their next mark there. Their other devices count as "elsewhere", apart from a choice, and a correction on one stops a mark even if the call stays. A change that comes during a save stops the next mark if another try is then called than the official's own act would have led to. During a correction, so does any new mark on the line of the athlete who was called, or who is being corrected.
- Nothing is stopped on a screen that calls the new try from the start, or whose marks the official has just brought back by a correction or a jump-off. Back starts with what the screen last called, however briefly. A mark that the server refuses counts as the stop, and a double click or tap is stopped as one press.
- The message about a dropped mark names it, and stays until it's dismissed. A double press is the same mark again within half a second.

A jump-off:
- The official may start one when everyone is out or has retired and first place is shared, unless they ended the competition or all the leaders retired. That's an entry, and makes the competition live again. Everyone who shares first is in it, but one who had retired counts as retiring in round 1.
- Each athlete who is left has one try a round, called in start order. Round 1 is at the first height that the bar was raised to above their best. There are no raises or passes, and old passes don't apply.
- A round is finished when all have jumped or retired. If anyone cleared, those who missed then leave, and the bar goes up 2 cm. Otherwise it goes down 2 cm. It stops at 0.50 and 3.00.
- An athlete who is still to jump in the round may retire, and leaves at once. That counts in the round in which it arrives, even if it was pressed in an earlier one.
- As soon as one athlete is left, they win. If the official ends it sooner, those left share first, and an unfinished round's tries stay on the card but count for nothing. The others follow, with a later round of leaving ahead of an earlier, and within a round a miss ahead of a retirement. Any still level share the place.
- An athlete's result is the greater of their best height and their highest clearance in a finished round. Every screen gives that, apart from the card's "Best".
- Its entries can be removed only while no later round has one, and its start only when it has no others. The end is an entry of the round that it stopped. Nobody is offered a control that a jump-off would refuse, including Remove and Undo.

What's shown:
- Wherever a name or a club is shown, the words and numbers around it keep their order, whatever its script.
- The first screen has up to 30 competitions in each of "Live now", "Coming up" and "Results", leaves out an empty group, and links to a page of a group's next 30. "Coming up" has the earliest date first, and within a date the earliest created. The other two go the opposite way.
- Anyone may download results.csv while a competition is over, even if a jump-off could still be started. At any other time it isn't offered, and is refused with the reason.
- The sheet has a row of headings, and then the athletes in order of place and then of the start list. Its columns are Place, Name, Club, Email, Result, each height that the bar stood at in the main competition, Misses at best, Misses up to it, and each jump-off round that the card shows, as in "Round 1 at 1.55". A shared place is a plain number. With no height, the result is NM, and the place and both counts are empty.
- Any official or admin gets the athletes' addresses in the sheet, whoever's competition it is. For anyone else every Email cell is empty, even their own.
- In the sheet, a name or a club gets an apostrophe in front if a spreadsheet would run it as a formula, or read it as a number, as it would +44 123 or 007. A formula behind leading spaces gets two. One that's straight after a comma, a semicolon, a tab or a line break inside the cell gets one there too.
