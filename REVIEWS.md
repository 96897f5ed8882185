# Reviews

## 2027-01-07, at c979a8d
I read the code and its claims, and ran the built program with `--print` and on a terminal. I tried:
- some 60 wordings of a penalty, teams whose names share words, and penalties around `Innings:`, a
  follow-on, `Overs:`, `Target:` and the result;
- some 50 wordings of an outcome, and a correction with its flag, Ctrl-K, undo, redo and reopening;
- files that were cut short, not commentary, linked, or replaced or removed while open, a closed
  terminal, and screens down to one cell;
- 3,000 random matches, in which nothing panicked and every total was the batters' runs plus extras;
- 60,000 paragraphs (0.15 s to print), a 1 MB paragraph, and typing after 450 overs (under 3 ms a key).

### Bugs
**1. The top of the screen doesn't show the fielding side's new total.** On a terminal of 80 columns,
with the ticket's two team sheets, type three innings, each of `six`, `six`, ten of `bowled` and
`Innings:`. Then type `dot` and `Penalty: 5 to England`.
- Right: England 17/10 is at the top. The ticket says "The top of the screen and the scorecard show the
  new total."
- Seen: the scorecard is right, but the top line is this, both before and after the penalty.

      Australia 0/0   0.1 overs   Extras 0   England 12/10, Australia 12/10, Englan…

  With three-figure scores, the fourth innings of this match needs 93 columns. Long names do the same
  in a second innings:

      Royal Challengers Bengaluru 120/0   3.2 overs   Extras 0   Kolkata Knight Rid…

**2. Case decides whether a penalty is given, if the team's name has several words.** The ticket and
README.md both say "Case doesn't matter, and words may follow."
- Type `Team: England Women`, `Team: Australia Women`, `four` and `PENALTY: 5 TO AUSTRALIA FOR TIME
  WASTING`.
  - Right: Australia Women will start with 5, as they do after `Penalty: 5 to Australia for time wasting`.
  - Seen: it's marked as naming no side, and nobody gets the runs. `INNINGS: AUSTRALIA TO BAT` is marked
    too. NOTES.md has such a rule for a player's first name, but none for a team.
- Type `Team: England`, `Team: South Africa`, `four` and `Penalty: 5 to south australia`.
  - Right: the same as `Penalty: 5 to South Australia`, which is marked and has no effect.
  - Seen: South Africa will start with 5, and there's no mark.

### For the owner to decide
These follow README.md or NOTES.md, so I don't count them as bugs, but each could hurt. I saw them all.
- **A file that's replaced or removed after the last save isn't noticed at exit.** Type `four`, wait for
  the save, overwrite or remove the file from elsewhere, and press Ctrl-Q. The program exits with 0,
  with no warning and no print, and the commentary that was on the screen is gone.
- **A penalty for the last ball of a match can't be typed after that ball.** If the ball ties the match,
  `Penalty: 5 to England` is marked "the match is over", and it stays a tie. It has to go above the ball.
- **Some penalties go to the other side with no mark.** With England batting, `Penalty: 5 runs awarded
  to Australia` and `Penalty: 1 run to Australia` go to England. When Australia play Australia A,
  `Penalty: 5 to Australia 'A'` goes to Australia, and `Penalty: 5 to Australia a second time` to
  Australia A. The line that says who got the runs isn't in the export.
- **A penalty to the fielding side doesn't raise a `Target:`.** England make 4 and the target is set at
  6. After `Penalty: 5 to England` and `six`, Australia have won, with 6 against 9. NOTES.md asks this too.
- **A penalty before the first ball can use up an innings.** `Overs: 20`, `Penalty: 5 to England`,
  `Innings: Australia` and `six` give "Australia won by 10 wickets", with no mark, if England's sheet is
  first. With the `Innings:` before the penalty, England will start with 5.
- **Following a line of advice can give a wrong score.** `Wide! Five wides` scores one, and the line says
  to write "Five!". That scores six.
- **Some wickets are missed with no mark and no advice,** as in `No run, bowled!` and `Two, run out going
  for the third`. `Out for a duck!` is a note.
- **Some wickets are wrong with no mark.** With Duckett at the other end, `Out! Duckett was run out` and
  the misspelled `Run out Ducket` take the striker. `Lbw? No` is a wicket.
