// What the claims mean by a row that matches, wins or is wrong.
part of choices

spec fn Target.matches(self, stretch: Stretch, line: Int, character: Int) -> Bool {
  @source == stretch.lattice.characters.join("") and match @scope {
    :everywhere => true
    :on_line(number) => number == line
    :at(number, start) => number == line and start == character
  }
}

spec fn Scope.narrowness(self) -> Int {
  match self {
    :everywhere => 0
    :on_line(_) => 1
    :at(_, _) => 2
  }
}

// Whether a stretch has taken the wording of the narrowest row that matches it, or else is as it
// was.
spec fn Choices.settle(self, before: Stretch, line: Int, character: Int, after: Stretch) -> Bool {
  if every target, _ in @rows { not target.matches(before, line, character) } {
    return identical(after, before)
  }

  any target, row in @rows {
    target.matches(before, line, character)
      and after.is_reworded(before, row.wording)
      and every other, _ in @rows {
        if other.matches(before, line, character) {
          other.scope.narrowness() <= target.scope.narrowness()
        }
      }
  }
}

spec fn Choices.settle_sentence(self, before: Reading, after: Reading) -> Bool {
  after.line == before.line
    and after.stretches.size == before.stretches.size
    and every index, stretch in before.stretches {
      @settle(stretch, before.line, start_of(before, index), after.stretches[index])
    }
}

spec fn Target.is_at(self, sentence: Reading, index: Int) -> Bool {
  sentence.stretches.get(index) is some(stretch)
    and @matches(stretch, sentence.line, start_of(sentence, index))
}

spec fn Target.is_in(self, sentence: Reading) -> Bool {
  any index in 0..sentence.stretches.size { @is_at(sentence, index) }
}

spec fn is_impossible_in(target: Target, row: Row, sentence: Reading) -> Bool {
  any index, stretch in sentence.stretches {
    target.is_at(sentence, index) and not stretch.can_have(row.wording)
  }
}

spec fn is_wrong(target: Target, row: Row, sentences: [Reading]) -> Bool {
  (target.scope != :everywhere and every sentence in sentences { not target.is_in(sentence) })
    or any sentence in sentences { is_impossible_in(target, row, sentence) }
}
