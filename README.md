# Commentary That Keeps Score

This is a terminal editor for someone who writes live cricket commentary. You type a paragraph for each
delivery, starting with its outcome, and it works out the score, the ball number and the batter on
strike. If you fix an earlier ball, it reworks the rest, and flags any prose that now names the wrong
batter. It never rewrites that prose. At any time, it can export the commentary with a scorecard. Before
you use it for a real match, read [what to watch for](#what-to-watch-for).

## Try it
Build the program, and start a match. The file is made for you, and is saved every second.

    stet build
    tmp/main match.json

Type these lines, with Enter after each. Tab completes a name, so `cr` and Tab gives `Crawley`.

    Team: England: Zak Crawley, Ben Duckett, Ollie Pope
    Team: Australia: Mitchell Starc, Steve Smith
    Bowler: Starc
    Two, clipped off the pads.
    Four! Crawley drives.
    Wide, down leg.

Now press Up three times, and change `Two` to `Three`. The batters have changed ends, so the four is
flagged:

       0.1 3      Crawley       3/0 ┃ Three, clipped off the pads.
    !  0.2 4      Duckett       7/0 │ Four! Crawley drives.
                                    │ Written with Zak Crawley on strike, but Ben
                                    │ Duckett faced it
       0.3 wd     Duckett       8/0 │ Wide, down leg.

Ctrl-N goes to the flag, where you can fix the name, or press Ctrl-K to keep it. Ctrl-T shows the
scorecard, and Ctrl-G shows [every outcome, instruction and key](src/help.txt). Ctrl-X exports to
match-export.txt in the working folder, or to the file that `--out` names, and replaces what's there.
Ctrl-Q quits. After that, this prints the commentary and the scorecard:

    tmp/main match.json --print

Play needn't wait for the team sheets. A correction that you make while a batter is still "Batter 3" is
flagged once a sheet gives the name, even if you've quit in between. A late sheet only puts names to who
faced at the time, though, so it can miss two kinds of correction. One is changing or removing a
paragraph that needed the sheet, such as `Batter: Root`, before the sheet is typed. The other is
correcting a ball while the sheet misspells the batter's name.

## What's proved
`stet prove` checks all of this section.

The proofs start from what has been read: which outcome or instruction a paragraph opens with, which
number, player or side it means, and where its words begin and end. That reading is only tested. They
say what an instruction does if it's followed. That a sound one is followed, and not refused, is only
tested too. They don't rule out a crash, and they stop short of the screen, the export and the disk.

**The score** keeps to these rules for any deliveries.
- An innings' total is its batters' runs plus its extras. Runs off the bat go to the striker alone.
- A wide or a no-ball leaves the ball count alone, and any other ball adds one.
- The strike changes after odd runs and after six legal balls, and the two cancel out. The bowling
  changes ends after those six balls, and after no other.
- A wicket puts out the batter that it names and nobody else. Until the innings ends, two
  different batters are in, and neither is out.

**The labels** keep to these for any paragraphs.
- A paragraph with an outcome is played as that ball, unless the innings has ended. Its label has the
  ball's number, the batters and the bowler from before the ball, and the score from after it.
- A ball's wicket always counts, except on the winning ball, or on a free hit if it isn't a run out.
  Only a run out takes the non-striker.
- A note, or a paragraph that's refused, leaves the match alone. Of the instructions, only `Penalty:`
  and `Innings:` change the score, and only `Innings:` the ball count.
- A new innings starts from nothing but the penalty runs that its side had waiting. The innings before
  it stays on the card, unless it had no ball, no wicket and no runs but those it started with. Which
  side comes in is only tested.
- A `Bowler:` that's followed is marked if it changes the bowler within an over, unless it was read as
  saying "finishes the over". No other instruction that's followed is marked, so a change between
  overs never is.
- The match depends on the text alone, and not on what it said before a correction.

**Penalties** keep to these for any paragraphs, and so after any correction.
- A penalty adds its runs once to the side that it was read as naming, and nothing to the other. They
  go on that side's latest innings, or wait for its first.
- Counting any runs that it has waiting, a side has just what its deliveries and penalties gave it. No
  other paragraph, not even an `Innings:`, loses, repeats or moves a run.
- A penalty itself changes no ball count, wickets, batters' or bowlers' figures, or who is on strike.
  Like any runs, though, it can change when a chase is won, and so which later balls and wickets count.

**Limited overs** keep to these for any paragraphs, and so after any correction.
- No delivery counts once the overs are up or the target is reached, and nothing changes a match that
  has been decided. With a limit, each side bats once.
- Only `Overs:` changes the limit, never to fewer overs than have been begun, and never for a first
  innings that has ended.
- The target is the first innings' total plus one, until a `Target:` in the chase replaces it.
- There's a result just when the chase has ended. Whether it's won, tied or lost, and the margin, follow
  from the target and that innings' total, wickets and balls. Putting it into words, with the winner's
  name, is only tested.
- With a limit, the delivery after a no-ball is a free hit, as is the one after a free hit that's a
  wide. Nobody is out on one except by a run out. Without a limit, there's no free hit, target or result.

**The flags** keep to these through any number of corrections. The first two points leave out one step,
which is only tested: when a sheet gains or loses players, a correction that was waiting for a name is
checked again, and that can change who a paragraph remembers.
- If a correction changes who faced a ball, each word of the other batter's name in its prose is
  marked, unless it's within another player's full name. Only words of that name are marked.
  Nothing is flagged afresh while the same batter faces, or when "Batter 4" is given a name.
- A flagged paragraph remembers who was batting before the flag, and each time it's reworded. It
  stays flagged while the rule above applies to any of those pairs, or until Ctrl-K accepts it. The
  names are marked for one pair at a time.
- The same paragraphs, when they're opened again, have the same flags.

**The editor** keeps to these for any key that edits or moves.
- Typing and Tab change the text of no paragraph but the one with the cursor. Moving changes no text,
  though it drops a paragraph that's blank. Ctrl-D removes just its own paragraph, Ctrl-K clears its
  flag and changes no text, and a paste either changes that one paragraph or only adds new ones.
- Undo and redo give back exactly the version before or after, with its match and its flags. Esc
  gives back the commentary as it was before the changes to the paragraph with the cursor.
- Every edit is counted as something to save.

## What's only tested
`stet test --scripts` runs the tests. Many of them compare the program with a separate, plain scorer and
a plain editor, on generated matches that have every instruction, several innings, names that share words
and wickets that name the batter. Those are corrected through the editor's keys again and again, with
Ctrl-K, undo, redo and reopening while flags stand.

- Reading outcomes, instructions and names is tested with many kinds of punctuation, names and prose. So
  is the rule that a word within another player's full name isn't flagged.
- The plain scorer and editor check that a sound instruction is followed, who comes in next, which bowler
  is put on, the bowlers' figures, the kinds of extras, a flag's message, and the printed scorecard and
  export. They check the labels and the flags as well.
- The plain scorer also checks the side that a penalty names, the scorecard's "will start with", a
  bowler's share, and that nobody new is on the card after a wicket on the last ball. It checks the
  target, the result and the free hits as well.
- To test that late names give the flags that early ones would, two editors get the same generated
  corrections. One has full sheets, and the other gets its names a few at a time.
- Examples test a mark's message, the line under a penalty, the number in `Overs:` and `Target:`, the
  runs needed, the required rate, and the lines that end an over or an innings.
- Which words get a line of advice is tested. The line can't change the score, the checks or the export,
  since a limit in package.stet lets only the drawing code ask for it.
- Tests check what a key or a paste puts into a paragraph, where the cursor goes, that a key isn't
  ignored, the names that Tab offers, and the screen.
- Saving is tested with a failing disk, signals, a kill, two editors on one file, and a file that's
  changed or removed before you quit. A kill can lose the last second's typing. That no other program has
  changed the file is checked at each save, and at exit.

test/run.stet types into the built program, and corrects a match of 450 overs, one that gets its
sheets afterwards, one with a penalty in each of those overs, and one of 99 a side.

## What to watch for
Each of these can publish a wrong match or lose work.
- Put the first `Innings:` ahead of other instructions. Before any play, it drops an earlier `Bowler:` or
  `Batter:`. A penalty before it can use up an innings, so `Overs: 20`, `Penalty: 5 to England` and
  `Innings: Australia` leave England's innings over at 5, if their sheet is first.
- When rain ends a chase, give `Target:` before `Overs:`. Otherwise the old target decides the match.
- A chase can't end at nine wickets with a batter retired, since that batter is sent back in.
- There's no wicket without a delivery, so a run out while backing up costs a ball.
- Some wordings are misread with no advice. `No run, bowled!` has no wicket, `Four (leg byes)` goes to the
  batter, and `Wide two yards outside off` is three wides. `Out! Duckett is bowled` takes the striker,
  even if that isn't Duckett. Runs after a wicket on a free hit are lost, as in `Bowled, two byes`.
- An ordinary word can be taken for a player. With Matthew Short at the other end, `Run out, short of his
  ground` takes him.
- "And" doesn't divide a team sheet, so `Ben Duckett and Ollie Pope` is one player. Use commas.
- Case can matter in a team name of several words. `PENALTY: 5 TO AUSTRALIA FOR TIME WASTING` doesn't find
  Australia Women, and is marked. `Penalty: 5 to south australia` finds South Africa, and isn't.
- Ctrl-X replaces the file that `--out` names without asking, even if that's another match's file.
- The mouse wheel or a click moves the cursor, so what you type next can land in another paragraph.

## How a paragraph is read
A delivery's runs and wicket are those that its opening words state, and the rest is prose.

| Paragraph | Scored as |
|-|-|
| `No ball, single to cover` | a no-ball and a run. `2 runs`, `bye` and `2 leg byes` work in the same way |
| `5 wides`, `5 wd`, `5 wide, down leg` | five wides in all. `5 wide` has to be in digits, before punctuation or the paragraph's end |
| `Wide! Five wides`, `Wide, four` | five wides in all |
| `OUT! Duckett run out by Smith` | Duckett run out, at either end |
| `Out! Non-striker run out`, `Run out the non-striker` | the batter at the other end run out |
| `Wicket! Crawley is caught by Smith` | the striker caught, since only a run out can take the other batter |
| `Caught Smith. No ball!` | a no-ball, which saves the batter |
| `Single, run out? No, he's home` | a single, since a further part that's a question is prose |

In a wicket or an instruction, a player is named by any word of their name, or by a capital initial
and the surname, as in `Run out B Duckett` or `Bowler: J. Hazlewood`. Middle words can be left out, so
`Shaheen Afridi` names Shaheen Shah Afridi, unless it's the whole name of a player on either side.

No wording can be read rightly every time, so watch the label as you type. These are the fine points.
- After a call and its punctuation, a bare number that more words follow is prose. `No ball, four
  through the covers` scores one, as `No ball, two men were out of place` does, and a line on the
  screen says so. Write `No ball, four! Through the covers` or `No ball, four runs through the covers`.
  In the same way, `Wide, five wides in this spell` scores one.
- A paragraph that starts with an outcome word is that outcome, even as a question. `Lbw? No` is a
  wicket, so write a failed appeal as `Dot, lbw appeal`. `Two slips are in` scores two, unless it has
  `Note:` in front.
- The parts go in the order call, runs, wicket, so write `Wide, stumped`, `2 leg byes` and `1 run
  out`. Only a no-ball can be called later, with nothing but players' names before it. `Bowled him!
  No ball!` is a wicket, `Stumped, wide!` is a legal ball, and `Single, out!` has no wicket.
- The question mark has to come directly after the part. `Single, run out by Smith?` and `Single,
  run out Duckett? No` are wickets.
- `1 run out` is a run and a wicket, so put a comma in `1 run, out on the leg side`.
- Only `is` may come between a batter's name and the way of getting out. `Out! Duckett, run out` and
  `Out! Duckett was run out` are a bare `Out!`, which takes the striker.
- Where a wicket counts only because a name follows it, a word that's all capitals, even `I`, has to
  name a player on a sheet, or be an initial before a capitalised word. So `Two, RUN OUT CHANCE MISSED`
  has no wicket, but nor has `WIDE, STUMPED CAREY` if Carey is on no sheet. `Wide, stumped Carey` has
  one, and so do `Two, run out Chance missed` and `TWO, RUN OUT I THOUGHT`.
- A run out takes the batter whose name comes straight after it, so `Run out! Duckett's call` takes
  Duckett. With a name that isn't on the sheet, it takes the striker, and there's no warning.

A line of advice under a delivery quotes words in its prose that may have been meant as the outcome,
and gives a form that counts. They have to stand alone, with punctuation before them, and the
paragraph's end or any punctuation but a question mark after. They can be:
- a call that the ball doesn't have, except `wide` before a comma, which describes the ball;
- `single`, or a number up to nine with or without `run` or `runs`, that isn't the ball's total;
- `out` or `run out`, on a ball with no wicket.

A paragraph has one such line at most, for a bare number or a number of wides after its call, or else
for the first of these. It's only on the screen, and isn't something to check.

## A miscounted over
`Bowler:` is followed where it stands. If it changes the bowler within an over, it's marked with that
over's legal balls so far, since a ball may be missing or extra. Ctrl-N goes to it, and the export has
it. If the change is meant, write `Bowler: Hazlewood finishes the over`. A miscounted over isn't
noticed until the bowler changes.

## Penalties
`Penalty: 5` gives five extras to the batting side. To name a side, put `to` straight after the number
or after `runs`, with only spaces between. Then comes a team, named as after `Innings:`, or `the batting
side` or `the fielding side`. Words may follow. Case doesn't matter, except as above in a team name of
several words.

    Penalty: 5 to Australia
    Penalty: 5 runs to the fielding side, for damaging the pitch

No other wording names a side. `Penalty: 5 for Australia`, `Penalty: 5, to Australia` and `Penalty: 5
penalty runs to Australia` all go to the batting side, so watch the line under the paragraph, which says
who got the runs. If the `to` names no one side, the paragraph is marked and has no effect.

The fielding side's runs go on its latest innings, and earlier labels keep the score as it then stood.
If it hasn't batted yet, it starts its first innings with them, and until then the scorecard says
"Australia will start with 5 penalty runs".

## Limited overs
`Overs: 20` limits this innings and the next, and can be given again after rain. Each side then bats
once, and the second chases the first's total plus one, unless `Target: 110` replaces that. The top of
the screen follows the chase:

    Target 12   Need 8 from 11 balls   Required rate 4.36

The result is shown there, under the paragraph that decided it, and at the head of the scorecard. It
follows any correction of either innings. Deliveries after the limit or the result are kept and
marked, but don't count. Nor does a wicket on the winning ball, or any but a run out on the free hit
after a no-ball. A bowler's first delivery in an over beyond their share is marked.
[The help](src/help.txt) has the rules. A match with no `Overs:` has none of this.

Rain targets and super overs aren't worked out. Give a revised target with `Target:`, and write a super
over as notes or in a file of its own.

## The code
[NOTES.md](NOTES.md) has the rules that must always hold, and the smaller ones that this page leaves out.

| In src/ | What it has |
|-|-|
| delivery, innings, bowling, chase | The rules of scoring |
| scanner, outcome, wickets, advice | Reading an outcome and its wicket, and the line about words that weren't counted |
| teams, names, lookup, mentions, completion | Team sheets, the player that a name means, names in prose, and Tab |
| game, play, instructions | The match and the labels that follow from deliveries and instructions |
| commentary, unnamed | Reworking after a correction, the flags, and corrections that wait for a name |
| scorecard, export, file | What's printed and saved |
| app, history, view, page, main | The editor's state, undo, its keys, its drawing, and the command |
| labels, flags, edits | What the proofs say of game, commentary and app. None of it is run |

A file's tests are beside it, under the same name. These test files stand alone.

| In src/ | What it has |
|-|-|
| keys, samples, editor | Helpers: the keys' names, team sheets and matches, and a `Desk` to type into |
| model, matches, corrections | The plain scorer, its matches, and the plain editor |
| limited, penalty, late_names | Limited overs, penalties and late team sheets, on the screen and in the export |
