// Says in words what each step does.
import unicode
import ./clue { Clue, Span }
import ./explanation { Heard }
import ./letters
import ./reading { Step }
import ./selection { Selection }

// `cue` quotes the words of the clue that call for the step, and is empty if there are none.
pub data Caption { title: Text, cue: Text }

// The picture shows every letter, so a caption can cut a long word short.
const word_columns = 15
const title_columns = 44

const cue_separator = " … "

pub fn of(step: Step, clue: Clue) -> Caption {
  words = step.words.map(word => shortened(word))
  title = match step.operation.action {
    :by_position(action) => match action {
      :join => unicode.truncate("Join {words.join(" + ")}", title_columns)
      :reverse => "Reverse {words[0]}"
      :insert(_) => "Put {words[0]} inside {words[1]}"
      :select(selection) => selection_title(selection)
      :hidden(word) => "Find {shortened(word)} hidden"
    }
    :by_letters(action) => match action {
      :remove => "Take {words[0]} out of {words[1]}"
      :subtract => "Take the letters of {words[0]} out of {words[1]}"
      :replace => "Replace {words[0]} with {words[1]} in {words[2]}"
      :replace_part(part) =>
        "Replace {shortened(step.words[1][part.start..part.end])} with {words[0]} in {words[1]}"
      :move(shift) => {
        destination = if shift.to is :anywhere { "" } else { " to the {shift.to.name}" }
        "Move {shortened(shift.run.letters(step.words[0]))} in {words[0]}{destination}"
      }
    }
    :anagram => "Rearrange {words[0]}"
  }

  Caption { title, cue: quoted(clue, step.operation.indicators, cue_separator) }
}

// What's heard has no threads to show its letters, so it's never cut short.
pub fn of_heard(heard: Heard, clue: Clue) -> Caption {
  Caption { title: heard.word, cue: quoted(clue, heard.indicators, cue_separator) }
}

pub fn quoted(clue: Clue, spans: [Span], separator: Str) -> Text {
  spans.map(span => "“{clue.at(span)}”").join(separator)
}

fn shortened(word: [Char]) -> Text { unicode.truncate(letters.text(word), word_columns) }

fn selection_title(selection: Selection) -> Text {
  verb = if selection.keeps_part { "Keep" } else { "Delete" }
  count = selection.marked.count(is_marked => is_marked)
  noun = if count == 1 {
    "letter"
  } else if selection.part.takes_count() {
    "{count} letters"
  } else {
    "letters"
  }

  "{verb} the {selection.part.label} {noun}"
}
