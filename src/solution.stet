// A reading whose threads have been followed, and found to spell its word.
import ./explanation { Node, Source }
import ./mismatch
import ./reading { Reading, Step }
import ./weave { Weave }

// The weave's letters are those of the sources, and it has a stage for each step.
pub data Solution { sources: List<Source>, steps: List<Step>, weave: Weave }

// Each stage leaves letters that its step's action can make of the words that its caption names.
pub spec fn Solution.is_truly_captioned(self) -> Bool {
  @weave.stages.size == @steps.size and every i, step in @steps {
    step.operation.action.gives(step.words, @weave.spelling(@weave.stages[i].kept))
  }
}

// No anagram or move leaves the word in its caption as it is, and nor do its threads come out
// spelling what went in.
pub spec fn Solution.anagrams_and_moves_change(self) -> Bool {
  @weave.stages.size == @steps.size and every i, step in @steps {
    if step.operation.action is :anagram | :by_letters(:move(_)) {
      @weave.spelling(@weave.stages[i].kept) != step.words[0]
        and @weave.spelling(@weave.stages[i].kept) != @weave.spelling(@weave.stages[i].taken)
    }
  }
}

// Each stage gives its step's word, and takes it too if there's just one operand.
pub spec fn Solution.is_woven_as_spelled(self) -> Bool {
  @weave.stages.size == @steps.size and every i, step in @steps {
    @weave.spelling(@weave.stages[i].kept) == step.spelled.value
      and if step.words is [word] { @weave.spelling(@weave.stages[i].taken) == word }
  }
}

// Refuses the reading at its first wrong letter, unless it spells the word.
pub fn woven(node: Node, reading: Reading, word: [Char]) -> Solution {
  claim if succeeds { result.is_truly_captioned() and result.is_woven_as_spelled() }

  sources = node.sources()
  given = sources.flat_map(source => source.letters)
  checked = Weave(given, reading.steps.map(step => step.placement), word) catch problem {
    fail mismatch.misspelled(problem, node, word)
  }

  // A step spells its word from its operands as they're written, and a stage from the threads as
  // they're drawn.
  for index, stage in checked.stages {
    if checked.spelling(stage.kept) != reading.steps[index].spelled.value {
      panic("a stage spells what its step does")
    }

    if reading.steps[index].words is [word_given] and checked.spelling(stage.taken) != word_given {
      panic("a stage with one operand takes the word in its caption")
    }
  }

  Solution { sources, steps: reading.steps, weave: checked }
}
