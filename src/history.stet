// The commentary without the draft, and the steps that undo and redo take from it.
import ./commentary { Commentary, Paragraph }

// Putting `paragraphs` in place of the `count` from `at` takes back an edit that was at `position`.
data Reversal { at: Size, count: Size, paragraphs: List<Paragraph>, position: Size }

// Only the steps are stored. For proofs, `earlier` and `later` have the whole versions that they
// lead to, with the nearest last.
pub type History {
  pub readonly kept: Frozen<Commentary>,
  undo_steps: List<Frozen<Reversal>> = [],
  redo_steps: List<Frozen<Reversal>> = [],
  pub readonly earlier: ProofOnly<List<Commentary>> = proof_only([]),
  pub readonly later: ProofOnly<List<Commentary>> = proof_only([]),
  // This goes up whenever `kept` changes.
  pub readonly revision: Size = 0,
}
  claim lead_to(@undo_steps, @earlier, @kept.value) and lead_to(@redo_steps, @later, @kept.value)

spec fn lead_to(steps: [Frozen<Reversal>], versions: [Commentary], start: Commentary) -> Bool {
  steps.size == versions.size and every index, step in steps {
    from = if index + 1 < versions.size { versions[index + 1] } else { start }
    step.value.turns(from.paragraphs, versions[index].paragraphs)
  }
}

spec fn Reversal.turns(self, from: [Paragraph], into: [Paragraph]) -> Bool {
  opaque

  @at + @count <= from.size and from[..@at] + @paragraphs + from[@at + @count..] == into
}

pub fn History.new(kept: Frozen<Commentary>) -> History {
  claim identical(result.kept, kept) and result.earlier.is_empty() and result.later.is_empty()

  History { kept }
}

// Makes one step for undo, if anything has changed.
pub fn History.keep(edit self, changed: Frozen<Commentary>, position: Size) {
  claim identical(@kept, changed)
  claim if changed.paragraphs == old @kept.paragraphs {
    identical(self, old self)
  } else {
    identical(@earlier, old @earlier + [old @kept.value]) and @later.is_empty()
  }

  // If the paragraphs are the same, so are the match and the flags.
  proof commentary.paragraphs_decide(changed.value, @kept.value)
  if changed.paragraphs == @kept.paragraphs { return }
  @undo_steps.push(Frozen.of(reversal(@kept.paragraphs, changed.paragraphs, position)))
  @redo_steps.clear()
  (@earlier, @later) = (proof_only(@earlier + [@kept.value]), proof_only([]))
  @kept = changed
  @revision += 1
}

// Returns the position of the edit, or none if there's nothing to undo.
pub fn History.undo(edit self) -> Size? {
  claim (result is none) == (old @earlier).is_empty()
  claim if result is none { identical(self, old self) } else { is_step_back(old self, self) }

  step = @undo_steps.pop() else return none
  spec version = @earlier[@earlier.size - 1]
  @earlier = proof_only(@earlier[..@earlier.size - 1])
  @later = proof_only(@later + [@kept.value])
  @redo_steps.push(apply(edit @kept, step, proof_only(version)))
  @revision += 1
  step.position
}

// Returns the position of the edit, or none if there's nothing to redo.
pub fn History.redo(edit self) -> Size? {
  claim (result is none) == (old @later).is_empty()
  claim if result is none { identical(self, old self) } else { is_step_back(self, old self) }

  step = @redo_steps.pop() else return none
  spec version = @later[@later.size - 1]
  @later = proof_only(@later[..@later.size - 1])
  @earlier = proof_only(@earlier + [@kept.value])
  @undo_steps.push(apply(edit @kept, step, proof_only(version)))
  @revision += 1
  step.position
}

// Whether `to` keeps exactly the version before the one that `from` keeps, and has lost no other.
pub spec fn is_step_back(from: History, to: History) -> Bool {
  identical(from.earlier, to.earlier + [to.kept.value])
    and identical(to.later, from.later + [from.kept.value])
}

// Takes the step, which leads to `version`, and returns the opposite one.
fn apply(
  edit kept: Frozen<Commentary>,
  step: Reversal,
  version: ProofOnly<Commentary>,
) -> Frozen<Reversal> {
  proved require step.turns(kept.paragraphs, version.paragraphs)
  claim identical(kept.value, version)
    and result.value.turns(kept.paragraphs, (old kept).paragraphs)

  // The step gives back the version's paragraphs, and reworking those gives back all of it.
  proof commentary.reworking_changes_nothing(version)
  before = replace(edit kept, Frozen.of(kept.spliced(step.at, step.count, step.paragraphs)))
  Frozen.of(reversal(before.paragraphs, kept.paragraphs, step.position))
}

// Stores only the stretch that differs, so a step is small however long the match is.
fn reversal(before: [Paragraph], after: [Paragraph], position: Size) -> Reversal {
  claim result.turns(after, before) and result.position == position

  var start: Size = 0, before_end = before.size, after_end = after.size
  while start < before_end and start < after_end and before[start] == after[start] { start += 1 }

  while start < before_end
      and start < after_end
      and before[before_end - 1] == after[after_end - 1] {
    before_end -= 1
    after_end -= 1
  }

  Reversal {
    at: start,
    count: after_end - start,
    paragraphs: copy before[start..before_end],
    position,
  }
}
