// Reads the definitions, which also give the letters of a clue with no wordplay.
part of notation

type Definition { at: Size, span: Span }

fn Parser.definitions(edit self) -> List<Definition> {
  var definitions = List<Definition>()
  while @input.eat_token("definition:") {
    definitions.push(Definition { at: @here(), span: @tie() })
  }

  definitions
}

// With no wordplay, the answer's letters come from the first definition.
fn Parser.only_defined(self, at: Size, definitions: [Definition], answer: Answer) -> Node {
  claim succeeds
    == (not definitions.is_empty() and every i in 0..definitions.size {
      every j in 0..i { not definitions[j].span.overlaps(definitions[i].span) }
    })

  kind: SourceKind = match definitions.size {
    0 => fail @input.error_at(at, "a clue with no wordplay needs a definition")
    1 => :cryptic_definition
    2 => :double_definition
    else => :multiple_definition
  }

  for index, definition in definitions {
    if definitions[..index].any(other => other.span.overlaps(definition.span)) {
      words = @clue.at(definition.span)
      fail @input.error_at(
        definition.at,
        "\"{words}\" has words that another definition already uses",
      )
    }
  }

  source = Source { at, kind, span: definitions[0].span, letters: answer.letters }
  Node { at, size: answer.letters.size, form: :source(source) }
}
