# Reviews

## 2027-01-07, at c979a8d
I read the code and its claims, and ran the built program with `--print` and on a terminal. I tried:
- some 60 wordings of a penalty, teams whose names share words, and penalties around `Innings:`, a
  follow-on, `Overs:`, `Target:` and the result;
- some 50 wordings of an outcome, and a correction with its flag, Ctrl-K, undo, redo and reopening;
- files that were cut short, not commentary, linked, or replaced or removed while open, a closed
  terminal, and screens down to one cell;
- 3,000 random matches, in which nothing panicked and every total was the batters' runs plus extras;
- 60,000 paragraphs (0.15 s to print), a 1 MB paragraph, and typing after 450 overs (under 3 ms a key).

### Bugs
**1. The top of the screen doesn't show the fielding side's new total.** On a terminal of 80 columns,
with the ticket's two team sheets, type three innings, each of `six`, `six`, ten of `bowled` and
`Innings:`. Then type `dot` and `Penalty: 5 to England`.
- Right: England 17/10 is at the top. The ticket says "The top of the screen and the scorecard show the
  new total."
- Seen: the scorecard is right, but the top line is this, both before and after the penalty.

      Australia 0/0   0.1 overs   Extras 0   England 12/10, Australia 12/10, Englan…

  With three-figure scores, the fourth innings of this match needs 93 columns. Long names do the same
  in a second innings:

      Royal Challengers Bengaluru 120/0   3.2 overs   Extras 0   Kolkata Knight Rid…

**2. Case decides whether a penalty is given, if the team's name has several words.** The ticket and
README.md both say "Case doesn't matter, and words may follow."
- Type `Team: England Women`, `Team: Australia Women`, `four` and `PENALTY: 5 TO AUSTRALIA FOR TIME
  WASTING`.
  - Right: Australia Women will start with 5, as they do after `Penalty: 5 to Australia for time wasting`.
  - Seen: it's marked as naming no side, and nobody gets the runs. `INNINGS: AUSTRALIA TO BAT` is marked
    too. NOTES.md has such a rule for a player's first name, but none for a team.
- Type `Team: England`, `Team: South Africa`, `four` and `Penalty: 5 to south australia`.
  - Right: the same as `Penalty: 5 to South Australia`, which is marked and has no effect.
  - Seen: South Africa will start with 5, and there's no mark.

### For the owner to decide
These follow README.md or NOTES.md, so I don't count them as bugs, but each could hurt. I saw them all.
- **A file that's replaced or removed after the last save isn't noticed at exit.** Type `four`, wait for
  the save, overwrite or remove the file from elsewhere, and press Ctrl-Q. The program exits with 0,
  with no warning and no print, and the commentary that was on the screen is gone.
- **A penalty for the last ball of a match can't be typed after that ball.** If the ball ties the match,
  `Penalty: 5 to England` is marked "the match is over", and it stays a tie. It has to go above the ball.
- **Some penalties go to the other side with no mark.** With England batting, `Penalty: 5 runs awarded
  to Australia` and `Penalty: 1 run to Australia` go to England. When Australia play Australia A,
  `Penalty: 5 to Australia 'A'` goes to Australia, and `Penalty: 5 to Australia a second time` to
  Australia A. The line that says who got the runs isn't in the export.
- **A penalty to the fielding side doesn't raise a `Target:`.** England make 4 and the target is set at
  6. After `Penalty: 5 to England` and `six`, Australia have won, with 6 against 9. NOTES.md asks this too.
- **A penalty before the first ball can use up an innings.** `Overs: 20`, `Penalty: 5 to England`,
  `Innings: Australia` and `six` give "Australia won by 10 wickets", with no mark, if England's sheet is
  first. With the `Innings:` before the penalty, England will start with 5.
- **Following a line of advice can give a wrong score.** `Wide! Five wides` scores one, and the line says
  to write "Five!". That scores six.
- **Some wickets are missed with no mark and no advice,** as in `No run, bowled!` and `Two, run out going
  for the third`. `Out for a duck!` is a note.
- **Some wickets are wrong with no mark.** With Duckett at the other end, `Out! Duckett was run out` and
  the misspelled `Run out Ducket` take the striker. `Lbw? No` is a wicket.

## 2027-01-07, at 3a9656f
I read the code, and ran the built program with `--print` and on a terminal, where the review above didn't:
- real team sheets, with names of three words and names that are ordinary words, and some 60 more wordings
  of a wicket or an extra;
- `Batter:`, `Retired:` and `Bowler:` around a wicket or an `Innings:`, a rain-cut chase, and late sheets;
- Tab, pastes, the mouse, keys that aren't in the help, scrolling the scorecard, and 18 odd file or export paths;
- 300 sessions of 400 random keys, lines, pastes, clicks and resizes. Nothing panicked, and each export
  agreed with the saved file;
- a four-innings Test of 3,141 paragraphs, with nearly all of them flagged or marked (16 ms a key, 29 MB).

### Bugs
Each is wrong with no mark. The second and the fourth start after the ticket's two team sheets.

**1. The wrong batter is run out if a middle name is left out.** In a new match, type `Team: Pakistan: Babar
Azam, Shaheen Shah Afridi, Haris Rauf` and `Run out Shaheen Afridi`.
- Right: Afridi is out, as he is after `Run out Shaheen`, `Run out Afridi` or `run out shaheen afridi`.
  README.md says "a player is named by any word of their name", and both words are his. NOTES.md takes a
  first name and another capital for someone else, as in "Ben Foakes", but here that's his own surname.
- Seen: Babar Azam is run out, and Afridi bats on. `Out! Shaheen Afridi run out` takes Babar too. With Nitish
  Kumar Reddy fielding, `Caught Nitish Reddy` has no catcher.

**2. A capital in the prose gives a batter out.** Type `Two, RUN OUT CHANCE MISSED`, or `Two. Run out I
thought, but he's home`.
- Right: 2/0. NOTES.md says that "Two, run out chance missed" has no wicket, since such a part has to end in
  punctuation or a name. "CHANCE" and "I" aren't names.
- Seen: 2/1, with Crawley run out. `Wide, stumped I thought, but he's back` is a wicket too.

**3. A correction is never flagged if it's made before the batter is on the sheet.** In a new match, type `two`
and `Four! Crawley drives`. Change `two` to `three`, and then type the ticket's two team sheets.
- Right: the four is flagged, as it is if the sheets are typed before the correction. That's SPEC.md's rule and
  rule 5 of NOTES.md, which lets a sheet be typed anywhere. README.md says that naming "Batter 4" flags
  nothing afresh, but here a correction did change who faced.
- Seen: Ctrl-N says "Nothing needs checking", and the export has "Bowler 1 to Ben Duckett (7/0)" over "Four!
  Crawley drives". The same happens when one name is added to a short sheet after a correction.

**4. Saying who bats first drops the opening bowler.** Type `Bowler: Starc`, `Innings: England` and `four`.
- Right: Starc bowls it, or his paragraph is marked. NOTES.md says that "a bowler stays on at their end until
  another is named", and that before any play `Innings:` "chooses who bats first". England already did.
- Seen: "Mitchell Starc to bowl" is still on the screen, but "Bowler 1" has 0.1-0-4-0. A `Batter: Stokes`
  before the `Innings:` is dropped in the same way, with Stokes on the sheet.

### For the owner to decide
These follow README.md or NOTES.md, or neither speaks of them, but each could hurt. I saw them all.
- **An ordinary word can be taken for a player.** With Matthew Short at the other end, `Run out, short of his
  ground` takes him. `Caught head high at slip by Smith` goes on the card as "c Travis Head".
- **A wicket that names the other batter can take the striker, with no mark.** `Out! Duckett is bowled` takes
  Crawley, though it suggests a missed single. So does `Run out Ben Duckett`, if the sheet has just "Duckett".
- **Some runs are lost or misplaced with no advice.** On a free hit, `Bowled, two byes` and `Caught Smith, two
  runs taken` score nothing. `Single, four overthrows` scores one. `Four (leg byes)` goes to the batter.
- **Some prose adds runs.** `Wide two yards outside off` is three wides, and `Wide. One run added` is two.
- **A chase can't end at nine wickets.** If a batter has retired hurt and can't come back, he's sent in anyway,
  `Retired:` and `Innings:` are both refused, and there's no result.
- **When rain ends a chase, the order decides the winner.** Australia are 12/0 after one over, chasing 25.
  `Overs: 1` and `Target: 10` give "England won by 12 runs", and the `Target:` is marked. The other way round,
  Australia win "with 6 balls left", and the `Overs:` is marked.
- **A non-striker who is run out while backing up costs a ball,** which the striker is shown as facing. There's
  no way to type a wicket with no delivery.
- **A declaration at a wicket puts the next batter on the card.** After `four`, `bowled` and `Innings:`, Pope is
  "not out 0".
- **"And" doesn't divide a team sheet.** `Zak Crawley, Ben Duckett and Ollie Pope` is two players.
- **Typing can land on the end of another ball.** The wheel or a click moves the cursor, which the help doesn't
  say, so the rest of `drives` turned `two` into the note `twoves`. Redo, Enter on the scorecard, and pasting one
  whole line each leave the cursor in that paragraph too, so `four` and `six` become `foursix`.
- **An export can replace another match.** With `a.json --out b.json`, Ctrl-X writes over b.json's commentary
  without asking.
