# Notes

## Rules that must always hold
1. The total is the batters' runs plus the extras.
2. A wide or a no-ball never advances the ball count, and six other balls make an over.
3. The right batter is on strike: they swap after odd runs, the bowling changes ends after each
   over, and nobody bats on after being out.
4. After I fix an earlier ball, every label and the scorecard are as if I'd typed it right at first.
5. If my fix changes who faced a later ball, the other batter's name is flagged wherever it stands in
   that paragraph, whether the team sheet came before the fix or after. README.md gives the fixes
   that a late sheet can miss.
6. The editor never rewrites my prose.
7. What I've typed isn't lost: when I quit, it's in its file, or else it's printed with a warning. A
   file that isn't commentary is never saved over.
8. A delivery's runs and wicket are those that its opening words state, whatever prose comes after. Only
   a free hit or the winning runs can take its wicket away.
9. A change of bowler within an over is marked unless I've said that it's meant, and a change between
   overs never is, however often I correct earlier balls.
10. A line of advice never changes the score, what there is to check, or the export.
11. No delivery counts once the overs are up or the target is reached, and the result always agrees
    with the scorecard and the target, however often I correct either innings.
12. Unless I've set it, the target is always one more than the first innings' total.
13. Nobody is out on a free hit except by a run out.
14. A penalty's runs go once to the side that I name, and never to the other, however often I correct
    earlier paragraphs.
15. A penalty never changes the ball count, the wickets or who is on strike.
16. A run out takes the batter that I name, with or without their middle names.

## Other rules that a user would notice
- "The other batter" is anyone who was or now is at the crease, apart from the new striker. Prose that
  names only the new striker is taken to be right. Without a correction, nothing is flagged.
- A wide or a no-ball carries the number of the ball that's still to be bowled: 0.2, 0.3 (wide), 0.3.
  The count of overs stays at 0.2.
- "3 wides" is three runs in all, so the batters ran two. "Wide four" is five wides. "Wide one" only
  describes the ball, and nothing after it is read.
- "Two wd" is "2 wides" too, and any such form can follow a wide's call, so "Wide, 2 wd" is two. It
  doesn't replace runs that were already given, so "2 wides, five wides" is two. As a question it's
  prose, but unlike other questions it gets a line of advice.
- An outcome's number is at most nine. "50 up", "2.30" and "Four-day" start notes.
- A bare number after a call is prose even with "byes" before it, so "No ball, byes 4 past the keeper"
  is one bye.
- For a line of advice, "2 wides" is a call too, and a symbol or an emoji is punctuation. A mark
  within a word or a number isn't, so "not-out", "2.30" and "4/1" get no line.
- "No ball, 1 run out" is a run and a wicket, unless "to", "towards", "into" or "of" comes next.
- Apart from the forms in README.md, a part of an outcome that follows punctuation, "and" or "plus"
  has to end in punctuation, or a wicket in a name. "Two, run out chance missed" has no wicket. A name
  with no capital in it has to be a player's, and to end in punctuation or "by".
- The rule for a word in capitals goes for "Out" too, so "OUT COMES THE PHYSIO" is a note. "I'd" is
  all capitals, and "O'Rourke" isn't. An initial is one letter, and "BATTER 2" is on no sheet.
- Once a part is a question, all that follows is prose. "Out! Caught?" is a bare wicket, and "No ball,
  1 run out?" is two runs and no wicket. "Four byes" and "2 wides" are each one part.
- Only a run out falls to a no-ball, and a wide also allows a stumping or hit wicket. Any other wicket
  with those calls is not out.
- A run out takes the striker, unless the other batter is named, as in "Out! Duckett run out", "run out
  Duckett" or "run out non-striker". A name before it outranks one after it. The new batter takes the
  place that the completed runs give, and `Strike:` overrides that.
- "Non-striker" and "the non-striker" stand for a name only in a run out, even after runs or a call.
  "The non-striker" can follow "run out" with only spaces between, so "Run out! The non-striker is
  amazed" takes the striker.
- A bare "Out!" or "Wicket!" takes the striker, and isn't credited to the bowler.
- A no-ball counts as a ball faced, and a wide doesn't. Byes and leg byes, even from a no-ball, aren't
  charged to the bowler. Any four or six off the bat counts as a boundary.
- Ten wickets end an innings, and so does its limit. Later deliveries are kept and marked, but don't
  count until `Innings:`. A penalty in between counts, and "the batting side" is still the one whose
  innings has ended.
- A penalty that names its side with "to" goes to that side. The fielding side's runs go on its latest
  innings, as extras, or else it starts its first with them. Earlier labels, the lines under them and
  the fall of wickets keep the score as it then stood.
- In a penalty, "the" alone doesn't name a team, so "to the bowling side" is marked even if The Blaze
  are playing.
- The penalty runs that a side starts with aren't play. If `Innings:` replaces that innings before
  anything else has happened in it, the side still starts its first innings with them.
- Only "to" straight after a penalty's number or "runs" names a side, so `Penalty: 1 run to Australia`
  goes to the batting side.
- A penalty on the first innings raises the target, even during the chase, but not one that I've set.
  A side that starts the chase with enough penalty runs wins at its `Innings:`.
- `Innings:` with no name starts the other side's. Before any play, it chooses who bats first.
- `Overs:` takes 1 to 99 and `Target:` 1 to 999, in digits, which words may follow. "20-over" is no
  number, as "Four-day" is none.
- `Overs:` can't be less than the overs that the innings has begun, so `Overs: 1` is marked after six
  balls and a wide.
- A late `Overs:` is followed where it stands, so it makes no earlier ball a free hit. If the chase
  already has enough runs, it's won there, with all the balls so far counted. If that side is also all
  out, the `Overs:` is marked instead, since nobody wins by 0 wickets.
- A note that starts with "Overs:" or "Target:" needs `Note:` in front, even in a match that was saved
  before those were instructions.
- With a limit, each side bats once, so an `Innings:` or `Overs:` that would break that is marked.
  `Innings:` can still end the first innings early, or name the chasing side again before it has played.
- After a wicket on the last ball of the overs, nobody new comes in, even if it's a later `Overs:` that
  makes it the last.
- The chase starts at its `Innings:`, so a `Target:` before that is marked. A target that I've set
  stays through a later `Overs:`.
- The chase ends as soon as its total reaches the target, even by a penalty or a lower `Target:`. The
  winning ball's runs all count, but a wicket on it doesn't.
- One short of the target is a tie, and a win by runs is counted from that score. After the result,
  only notes and team sheets can be followed.
- The required rate is to two places, with halves rounded up.
- The delivery after a no-ball is a free hit, and so is the one after a free hit that's a wide, whatever
  notes or instructions come between. It doesn't carry into the next innings. A bare "Out!" on a free
  hit is not out.
- A bowler's share is a fifth of the limit as it stands at that ball, rounded up. A part of an over
  counts as one, even a single wide. Their first delivery in each over beyond it counts, but is marked.
  "Bowler 1" and "Bowler 2" are exempt.
- Team sheets apply to the whole match, wherever they're typed. Unnamed players are "Batter 4" or
  "Bowler 1". Words in parentheses aren't part of a name, and nor is anything after a "(" that isn't
  closed.
- A label has the striker's surname, with an initial or the whole name if a teammate's is the same.
  It's cut to eleven columns.
- A bowler stays on at their end until another is named. Two overs in a row count, with a warning.
- An over has begun once it has had any delivery, even a wide. Naming the bowler who's already on is
  no change, but naming one in place of "Bowler 1" is. Ctrl-K doesn't clear that mark.
- "Finishes the over" counts anywhere after the bowler's name.
- A maiden is an over that one bowler bowled all of, with no run charged to them.
- An instruction that can't be followed is marked and has no effect.
- A name that two batters share means the one at the crease, except after `Batter:`, where it's marked.
- A batter who retired comes back unasked when nobody else is left, and `Batter:` can choose another.
- Any word of a name, in any case, names a batter, unless it's within another player's full name.
  "Mitchell. Starc" isn't a full name. That goes for wickets and instructions as well as flags.
- In a wicket or an instruction, a name ends at any punctuation but its own, a hyphen or an initial's
  full stop. It's someone else's if more of its words fit an opponent, as in "van der Dussen", or if a
  first name has another capital after it, as in "Ben Foakes" or "BEN AT LAST".
- A name without its middle words keeps its first and last, and any others in order. If that fits two
  teammates it's a shared name. A team's name can't be shortened that way, and a flag doesn't take it
  for another player's full name.
- An initial goes with the whole surname, as in "Q de Kock" or "N. Sciver-Brunt". If that fits two
  players it's a shared name, unless the sheet has one of them just so. A flag takes no notice of an
  initial, so "D Mitchell" is flagged as a word of Mitchell Starc's name.
- A name has to be spelled as on the sheet, with its accents, to be read or flagged.
- If the words just before the one being completed are part of a name, in any case, the rest of that
  name comes first at Tab, even before its next word is begun. A match of more words comes earlier.
  Punctuation that isn't the name's own, as in "Ben, St", breaks it off. Tab also respells what's
  joined to the word with no space, so "o'r" gives "O'Rourke" and "sciver-b" gives "Sciver-Brunt".
- A flag lasts, through saves and other edits, until the name is gone, the original striker is back,
  or Ctrl-K accepts it. An export includes it as "[Check: …]".
- Prose that's reworded while its flag stands is taken to describe both pairs of batters, so it's
  still flagged if the original striker comes back and it names the other.
- A saved match is scored afresh when it's opened. If that changes who faced, it flags as a correction
  does.
- Respelling a batter on the team sheet counts as a change of who faced. Naming "Batter 4" doesn't, but
  any corrections since a paragraph was typed are then checked again with that name, even in a later
  session. Ctrl-K accepts those as well.
- An emptied paragraph is deleted, and so is a blank one from a file once the cursor leaves it. Undo
  goes a paragraph at a time, and lasts for the session.
- Typing, a paste, undo and redo go back to the commentary from the scorecard or the help. Ctrl-Z
  never suspends the program.
- A paste of several lines becomes paragraphs after the current one.
- If another program changes the file, saving stops with a warning, and Ctrl-S then saves over it.
- At exit, a removed file is saved again and a changed one is left alone, whether or not I've typed
  since the last save. An empty match with nothing typed is neither saved nor printed.
