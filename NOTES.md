# Notes

## Rules that always hold
Who may do what:
- Anyone may see every competition and its card, with its athletes' names and clubs, and needs no account. Only officials and admins see email addresses, or which account an athlete has.
- An admin makes people officials. Only an official or an admin can create a competition, and is then *its* official. A competition has one official at a time.
- Only its official can raise the bar, record a try, choose who jumps now, start a jump-off, end the competition or change its details.
- Only the athlete or the official can enter a pass or a retirement.
- Only its official can change the start list, except that a member may enter or withdraw themselves.
- Nothing on a card is rewritten. Only its official can remove an entry, except that an athlete may take back their own pass for a height that the bar hasn't reached, unless there's a jump-off.
- Only its official or an admin can hand a competition to another official.

The main competition, which is all that comes before a jump-off:
- The bar only goes up, and only when nobody is still to jump at its height.
- Nobody jumps at a height that they've cleared or passed.
- Three misses in a row put an athlete out, and nobody jumps once they're out.
- Misses in a row carry across heights and passes, until a clearance resets them.
- Athletes are ranked by best height, then fewest misses at that height, then fewest misses up to and including it.
- Misses above an athlete's best height never affect their place.

A jump-off:
- It only orders those who shared first. It never changes anyone else's place, or any mark or count of the main competition.
- Nobody has two tries in a round, and no try ever counts in another round, even at the same height.
- Nothing from before it can be removed while it stands.

Both:
- A pass for a height that the bar has left is refused.
- Every screen that's up to date calls the same athlete, who is still to jump at the bar's height, or in the jump-off's round.
- If something done elsewhere changes the try that the official's screen calls, their next mark is stopped once, whatever that screen was saving or loading, since it may have been meant for the earlier one. Once they've chosen who jumps or raised the bar, it isn't stopped for a change that came before that.
- An official is told of a mark that was dropped because the last was being saved, unless it's a double press.
- A try is recorded once, however many times or from however many devices it's sent.
- Nothing that was pressed before a correction was shown is saved after it as an entry on that card.
- A correction never leaves a card that breaks these rules.

The start list:
- Every name that's put on it can be seen, and differs from the others by more than blanks.

The first screen:
- Every competition is listed exactly once, and no number of competitions in one group pushes another group's off the first screen.

The results sheet:
- It lists every athlete once, with the place, result and marks that the app gives them at that moment.
- Nothing that's typed as a name or a club can add a row or a column, or run as a formula.

## Other rules
- Heights are whole centimetres, from 0.50 m to 3.00 m. A competition has up to 60 athletes, and up to 40 planned heights.
- An athlete who has cleared nothing has no place.
- Athletes who are level on all three tests share the place, unless it's first and a jump-off is started.
- At each height, everyone is called for their first try in start order, then their second, then their third. Tries may be taken out of turn, so the official can record one for anyone who is still to jump at this height.
- The official can choose any try that's still to be taken at the bar's height. That athlete is called first, and the others follow in their usual order. A new choice replaces the last. It isn't an entry, so it's in neither the history nor Undo, and changes no place.
- A choice ends when that try is recorded, the athlete passes the height or retires, the competition ends, one of the athlete's tries or the latest raise is removed, or its round of a jump-off is undone. No correction brings it back. It outlasts any other correction, a reload and a restart.
- A choice is refused from a screen that hasn't shown the latest correction, so that a late copy can't bring back one that has ended.
- What the official does on a screen doesn't stop their next mark there, and nor does their choice, on any of their devices. Their other devices are otherwise "elsewhere", and a correction on one stops it even if the call stays. A mark that the server refuses counts as the stop, and a double click or tap is stopped as one press.
- A change that comes while the screen is saving stops the next mark if another try is then called than the official's own act would have led to. During a correction, so does any new mark on the line of the athlete who was called, or of the one who is being corrected.
- There's nothing to stop on a screen that calls the new try from the start, or after the official has chosen who jumps, or has brought the marks back by a raise, a correction or a jump-off. Back starts with what the screen last called, however briefly.
- A mark that's pressed while the last mark or a choice is being saved saves nothing. A message names it and says to check the card, and stays until it's dismissed. The same mark again within half a second is a double press, and gets none.
- The planned heights are a guide, and the official may raise the bar to any greater height. A pass is for the bar's height or a planned one.
- Choosing an opening height passes each planned height below it. If the official adds another height, the athlete is called for that one.
- A pass gives up the rest of that height, even after a miss.
- Everyone may see that an athlete made an entry themselves, since that settles who passed.
- The start list is fixed once the bar is set, though the official can still correct a name, a club or an account. An account has at most one place on a start list.
- A competition is over when everyone is out or has retired, or when the official ends it. The last athlete left in the main competition may go on jumping.
- Two athletes on a start list can't have the same name. Case, spacing and invisible characters don't make a name different. Any symbol counts as a space, as does a private or unassigned character. A name needs a visible letter or digit, in any script, and can't have control characters, such as those that reverse text. One that's already saved stays, even if it would now be refused.
- Wherever a name or a club is shown, the words and numbers around it keep their order, whatever its script. What's saved, and the results sheet, have it as it was typed.
- The official can remove any entry that the later ones don't depend on. Removing a raise puts the bar back, removing the only one frees the start list, and removing the end reopens the competition.
- A try, a raise, a pass, an opening height, a retirement, the start of a jump-off or the end is refused from any screen that hadn't shown that competition's latest correction, whoever presses it. The screen says to check the card, and pressing again works. Where a question is asked first, it's the press that opened the question that counts. Taking back a pass isn't a correction.
- Its official can delete a competition at any time, with its results.
- The first screen has up to 30 competitions in each of "Live now", "Coming up" and "Results", and leaves out an empty group. "Coming up" has the earliest date first, and within a date the earliest created. The other two go the opposite way. A group that has more has a link to a page of its next 30 alone.
- Practice competitions are listed like any other.
- A competition's date is only a label. It can be scored before or after that day.
- An invitation can't be deleted while its account is an athlete's or a competition's official's. It can be disabled.
- An official who loses that role can no longer change their competitions, which an admin can hand to someone else.

## Other rules of a jump-off
- The official may start one when everyone is out or has retired and first place is shared, unless they ended the competition or all the leaders retired. Until then the shared result stands. Starting it is an entry, and makes the competition live again.
- Everyone who shares first is in it, but one who had retired counts as retiring in round 1.
- Each athlete who is left has one try a round, called in start order unless the official chooses otherwise. Round 1 is at the first height that the bar was raised to above their best.
- A round is finished when all have jumped or retired. If anyone cleared, those who missed then leave, and the bar goes up 2 cm. Otherwise it goes down 2 cm. It moves by itself, and stops at 0.50 and 3.00.
- There are no raises, and no pass can be entered or taken back. Old passes don't apply.
- An athlete who is still to jump in the round may retire, and leaves at once. A retirement counts in the round in which it arrives, even if it was pressed in an earlier one.
- As soon as one athlete is left, they win and the competition is over. That ends a choice, even if it's a rival's own retirement that does it.
- The official may end it sooner. Those left then share first, and an unfinished round's tries stay on the card but count for nothing.
- Those left share first. The others follow, with a later round of leaving ahead of an earlier. Within a round, those who missed are ahead of those who retired. Any still level share the place.
- An athlete's result is the greater of their best height and their highest clearance in a finished round. The podium, the winning height, the first screen and their own message give that. The card gives their best height.
- Its entries can be removed only while no later round has one, and its start only when it has no others. The end is an entry of the round that it stopped.
- Nobody is offered a control that it would refuse. That includes Remove, and Undo, which isn't offered while an athlete's own retirement is in a later round than the official's latest entry.

## Other rules of the results sheet
- Anyone may download results.csv while a competition is over, even if a jump-off could still be started. At any other time it isn't offered, and is refused with the reason. Downloading changes nothing.
- It has a row of headings, and then the athletes in order of place and then of the start list.
- Its columns are Place, Name, Club, Email, Result, each height that the bar stood at in the main competition, Misses at best, Misses up to it, and each jump-off round that the card shows, as in "Round 1 at 1.55".
- A shared place is a plain number. With no height, the result is NM, and the place and both counts are empty. Email is empty for an athlete with no account.
- A visitor's or a member's sheet has the Email column with every cell empty, even their own. Any official or admin gets the addresses, whoever's competition it is.
- A name or a club gets an apostrophe in front if a spreadsheet would run it as a formula, or would turn it into another value, as it would +44 123 or 007. A formula behind leading spaces gets two. One after a comma, a semicolon, a tab or a line break inside the cell gets an apostrophe too, since a spreadsheet that's set to another separator would start a cell there. The card shows them as they were typed.
