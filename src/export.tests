import ./commentary { Paragraph }
import ./samples

test "an export has the labeled commentary, any flags, and the scorecard" {
  opening = "Team: Kent: Ann, Bea|Team: Essex: Zoe|Note: Two slips.|Bowler: Zoe"
  corrected = samples.written("{opening}|Two, to cover.|Bowled! Ann misses.")
    .spliced(4, 1, [Paragraph { text: "Three, to cover." }])
  expect text(corrected) == """
    Kent v Essex

    Team: Kent: Ann, Bea

    Team: Essex: Zoe

    Two slips.

    Bowler: Zoe

    0.1  Zoe to Ann (3/0)
    Three, to cover.

    0.2  Zoe to Bea (3/1)
    Bowled! Ann misses.
    [Check: Written with Ann on strike, but Bea faced it]

    -- Bea b Zoe 0 (1) --

    SCORECARD

    {scorecard.text(corrected.game)}
    """
}

test "the line about a number that wasn't counted isn't exported" {
  written = samples.written("No ball, four through the covers")
  expect text(written).contains("(1/0)\nNo ball, four through the covers\n\nSCORECARD")
}

test "an export has the mark on a change of bowler within an over" {
  written = samples.written("Team: Kent: Ann|Team: Essex: Zoe, Yas|Bowler: Zoe|dot|Bowler: Yas")
  expect text(written).contains("\n\nBowler: Yas\n[Check: The over has had 1 ball, so ")
}
