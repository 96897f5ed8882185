Type a paragraph for each delivery, starting with its outcome. Anything else is a note.

OUTCOMES
  dot, single, two, 3 runs, four, six
  wide, 2 wides, no ball, no ball four, bye, 2 leg byes
  bowled, lbw, hit wicket, caught Smith, caught and bowled, stumped Carey
  run out, run out Duckett, 1 run out by Smith, wide stumped, out!
  no ball, single to cover     but a bare number needs a stop: no ball, four!
  wide! Five wides             is five in all, as are 5 wd and wide, four
  out! Crawley is bowled       or out! Duckett run out by Smith
  run out the non-striker      or out! Non-striker run out, or run out B Duckett
  caught Smith, no ball!       a no-ball can be called late, but a wide can't
  single, run out? No          a further part that's a question doesn't count

INSTRUCTIONS
  Team: England: Zak Crawley, Ben Duckett   the first team given bats first
  Bowler: Starc        stays on at this end until you name another
  Bowler: Lyon finishes the over            a change within an over is meant
  Batter: Stokes       comes in ahead of the next on the sheet
  Strike: Root         is on strike, as when the batters crossed in a run out
  Retired: Root        leaves, and may come back
  Penalty: 5           extras for the batting side
  Penalty: 5 to Australia                   or 5 runs to the fielding side, or
                       the batting side. No other wording names a side. The
                       fielding side's runs go on its latest innings, or else
                       it starts its first with them
  Innings: Australia   starts the next innings
  Note: Two slips      is prose, though it starts with an outcome

LIMITED OVERS
  Overs: 20            limits this innings and the next, from 1 to 99
  Target: 110          replaces the target, from 1 to 999, in the chase only
  Either is marked, and has no effect, if it can't be followed. With no
  Overs:, there's no target, result or free hit.

  The limit            can be given again after rain, but can't be less than
                       the innings has had. Once the first has ended, it's
                       for the second alone. Each side bats once, and
                       deliveries past the limit are marked and don't count
  The chase            is for the first innings' total plus one. The top of
                       the screen has what's needed, and the rate per over
  The result           comes as soon as the target is reached. The winning
                       ball's runs all count, but a wicket on it doesn't.
                       One short is a tie. After it, only notes and team
                       sheets can be followed
  A free hit           follows a no-ball, or a free hit that's a wide. Only
                       a run out falls to it, and it otherwise counts
  A bowler's share     is a fifth of the limit, rounded up, and a part of an
                       over counts as one. Their first ball in each over
                       beyond it counts, but is marked. Bowler 1 and
                       Bowler 2 are exempt

KEYS
  Enter                finish this paragraph, and go to the next ball
  Tab                  complete a name, and again for another
  Up, Down, PgUp, PgDn go to another paragraph, to correct it
  Esc                  drop the changes to this paragraph
  Ctrl-O, Ctrl-D       open a paragraph above, delete this one
  Ctrl-N, Ctrl-K       go to the next flag, keep flagged prose as written
  Ctrl-Z, Ctrl-R       undo, redo
  Ctrl-T, Ctrl-X       show the scorecard, export
  Ctrl-S, Ctrl-Q       save now (it also saves every second), quit
