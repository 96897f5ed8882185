# Notes

## Rules that must always hold
1. The total is the batters' runs plus the extras.
2. A wide or a no-ball never advances the ball count, and six other balls make an over.
3. The right batter is on strike: they swap after odd runs, the bowling changes ends after each
   over, and nobody bats on after being out.
4. After I fix an earlier ball, every label and the scorecard are as if I'd typed it right at first.
5. If my fix changes who faced a later ball, the other batter's name is flagged wherever it stands in
   that paragraph, whether the team sheet came before the fix or after. README.md gives the fixes
   that a late sheet can miss.
6. The editor never rewrites my prose.
7. What I've typed isn't lost: when I quit, it's in its file, or else it's printed with a warning. A
   file that isn't commentary is never saved over.
8. A delivery's runs and wicket are those that its opening words state, whatever prose comes after. Only
   the winning runs or a free hit can take its wicket away, and nobody is out on a free hit except by
   a run out.
9. A run out takes the batter that I name, with or without their middle names.
10. A change of bowler within an over is marked unless I've said that it's meant, and a change between
    overs never is, however often I correct earlier balls.
11. A line of advice never changes the score, what there is to check, or the export.
12. No delivery counts once the overs are up or the target is reached, and the result always agrees
    with the scorecard and the target, however often I correct either innings. Unless I've set it, the
    target is one more than the first innings' total.
13. A penalty's runs go once to the side that I name, and never to the other, however often I correct
    earlier paragraphs. It never changes the ball count, the wickets or who is on strike.

## Other rules that a user would notice
### Reading an outcome
- An outcome's number is at most nine. "50 up", "2.30" and "Four-day" start notes.
- Apart from the forms in README.md, a part that follows punctuation, "and" or "plus" has to end in
  punctuation, or a wicket in a name, so "Two, run out chance missed" has no wicket. A bare number
  after a call is prose even after "byes", so "No ball, byes 4 past the keeper" is one bye.
- Once a part is a question, all that follows is prose. "Out! Caught?" is a bare wicket, and "No ball,
  1 run out?" is two runs and no wicket. "Four byes" and "2 wides" are each one part.
- "3 wides" and "Three wd" mean that the batters ran two. Any such form can follow a wide's call, but
  doesn't replace runs that were already given, so "2 wides, five wides" is two. "Wide four" is five
  wides, but "Wide one" only describes the ball, and nothing after it is read.
- "No ball, 1 run out" is a run and a wicket, unless "to", "towards", "into" or "of" comes next.
- For a line of advice, "2 wides" is a call, and after a wide's call it gets a line even as a question.
  A symbol or an emoji is punctuation, but a mark within "not-out", "2.30" or "4/1" isn't.

### Wickets
- Only a run out falls to a no-ball, and a wide also allows a stumping or hit wicket. Any other wicket
  with those calls is not out.
- A bare "Out!" or "Wicket!" takes the striker, isn't credited to the bowler, and is not out on a free hit.
- A run out takes the striker unless the other batter is named, and a name before it outranks one after
  it. The new batter takes the place that the completed runs give, and `Strike:` overrides that.
- "Non-striker" and "the non-striker" stand for a name only in a run out, even after runs or a call.
  "The non-striker" can follow "run out" with only spaces between, so "Run out! The non-striker is
  amazed" takes the striker.
- Where a wicket counts only because a name follows it, a name with no capital has to be a player's, and
  to end in punctuation or "by". README.md's rule for a word in capitals goes for "Out" too, so "OUT
  COMES THE PHYSIO" is a note. "I'd" is all capitals, "O'Rourke" isn't, and "BATTER 2" is on no sheet.

### Names
- Team sheets apply to the whole match, wherever they're typed. Unnamed players are "Batter 4" or
  "Bowler 1". Words in parentheses aren't part of a name, and nor is anything after an unclosed "(".
- In a wicket, an instruction or a flag, any word of a name names the player, unless it's within another
  player's full name, which "Mitchell. Starc" isn't. It can be in any case, but has to be spelled as on
  the sheet, with its accents.
- In a wicket or an instruction, a name ends at any punctuation but its own, a hyphen or an initial's
  full stop. It's someone else's if more of its words fit an opponent, as in "van der Dussen", or if a
  first name has another capital after it, as in "Ben Foakes" or "BEN AT LAST".
- An initial is one letter, and goes with the whole surname, as in "Q de Kock" or "N. Sciver-Brunt". A
  name without its middle words keeps its first and last, and any others in order. Neither form works for
  a team, or is a full name to a flag, so "D Mitchell" is flagged as a word of Mitchell Starc's name.
- A name in any form that fits two teammates is shared, unless the sheet has one of them just so. A name
  that two batters share means the one at the crease, except after `Batter:`, where it's marked.
- A label has the striker's surname, with an initial or the whole name if a teammate's is the same.
  It's cut to eleven columns.
- If the words just before the one being completed are part of a name, in any case, the rest of that
  name comes first at Tab, even before its next word is begun. A match of more words comes earlier.
  Punctuation that isn't the name's own, as in "Ben, St", breaks it off. Tab also respells what's
  joined to the word with no space, so "o'r" gives "O'Rourke" and "sciver-b" gives "Sciver-Brunt".

### Overs and figures
- A wide or a no-ball carries the number of the ball that's still to be bowled: 0.2, 0.3 (wide), 0.3.
  The count of overs stays at 0.2.
- A no-ball counts as a ball faced, and a wide doesn't. Byes and leg byes, even from a no-ball, aren't
  charged to the bowler. Any four or six off the bat counts as a boundary. A maiden is an over that one
  bowler bowled all of, with no run charged to them.
- An over has begun once it has had any delivery, even a wide. That goes for a change of bowler, for a
  bowler's share, and for `Overs:`, so `Overs: 1` is marked after six balls and a wide.
- A bowler stays on at their end until another is named. Two overs in a row count, with a warning. A mark
  about that ball's wicket replaces this warning, but a warning about the bowler's share is added to it.
- Naming the bowler who's already on is no change, but naming one in place of "Bowler 1" is. "Finishes the
  over" counts anywhere after the name. Ctrl-K doesn't clear the mark for a change within an over.

### Innings and penalties
- An instruction that can't be followed is marked and has no effect. A note that starts like one needs
  `Note:` in front.
- Ten wickets end an innings, and so does its limit. Later deliveries are kept and marked, but don't
  count until `Innings:`. With no name, that starts the other side's. Before any play, it chooses who
  bats first.
- A batter who retired comes back unasked when nobody else is left, and `Batter:` can choose another.
- A penalty's runs are extras for either side, and leave the lines under earlier labels and the fall of
  wickets as they stood. One between an innings' end and `Innings:` counts, and "the batting side" is
  then the one whose innings has ended. "The" alone doesn't name a team, so "to the bowling side" is
  marked even if The Blaze are playing.
- The penalty runs that a side starts with aren't play, so it keeps them for its first innings if
  `Innings:` replaces that before anything else has happened. If they're enough to win a chase, it wins
  at its `Innings:`.

### Limited overs
- `Overs:` takes 1 to 99 and `Target:` 1 to 999, in digits, which words may follow. "20-over" is no number.
- A late `Overs:` is followed where it stands, so it makes no earlier ball a free hit. If the chase
  already has enough runs, it's won there, with all the balls so far counted. If that side is also all
  out, the `Overs:` is marked instead, since nobody wins by 0 wickets.
- An `Innings:` or `Overs:` that would have a side bat twice is marked. `Innings:` can end the first
  innings early, or name the chasing side again before it has played.
- After a wicket on the last ball of the overs, nobody new comes in, even if it's a later `Overs:` that
  makes it the last.
- The chase starts at its `Innings:`, so a `Target:` before that is marked. A penalty on the first innings
  raises the target even during the chase, but neither that nor `Overs:` changes a target that I've set.
- The chase ends as soon as its total reaches the target, even by a penalty or a lower `Target:`, and the
  winning ball's runs all count. One short of the target is a tie, and a win by runs is counted from that
  score. After the result, only notes and team sheets can be followed.
- The required rate is to two places, with halves rounded up.
- A free hit lasts through any notes or instructions, but doesn't carry into the next innings.
- A bowler's share is a fifth of the limit as it stands at that ball, rounded up, and a part of an over
  counts as one. Deliveries beyond it count. "Bowler 1" and "Bowler 2" are exempt.

### Flags
- "The other batter" is anyone who was or now is at the crease, apart from the new striker. Prose that
  names only the new striker is taken to be right. Without a correction, nothing is flagged.
- Respelling a batter on the sheet counts as a change of who faced, but naming "Batter 4" doesn't. A saved
  match is scored afresh when it's opened, and if that changes who faced, it flags as a correction does.
- A flag lasts, through saves and other edits, until the name is gone, the original striker is back,
  or Ctrl-K accepts it. An export includes it as "[Check: …]". Ctrl-K also accepts the corrections that
  are waiting for a name.
- Prose that's reworded while its flag stands is taken to describe both pairs of batters, so it's
  still flagged if the original striker comes back and it names the other.

### Editing and saving
- An emptied paragraph is deleted. A paste of several lines becomes paragraphs after the current one.
- Undo goes a paragraph at a time, and lasts for the session. Ctrl-Z never suspends the program.
- Typing, a paste, undo and redo go back to the commentary from the scorecard or the help.
- If another program changes the file, saving stops with a warning, and Ctrl-S then saves over it. At
  exit, a removed file is saved again and a changed one is left alone, whether or not I've typed since
  the last save. An empty match with nothing typed is neither saved nor printed.
