// These tests run the real main on a simulated machine.
import codec
import file_details
import sha256
import tasks
import server/scenarios { CommandResult, check_all_or_nothing, read_file, run_command, write_file }
import ./helpers { written }

const start: Str = embed "../examples/start.clue"
const examples = embed "../examples/"

fn with_tool(scene: fn()) {
  scenarios.run(main, autostart: false, files: [("in", start), ("out", "old")], scene)
}

test "the picture is printed or saved, from a file or standard input" with scenarios {
  svg = illustrate(start)
  with_tool(() => {
    expect run_command("in") == CommandResult { stdout: svg }
    expect run_command(each("", "-"), input: "\u{feff}{start}") == CommandResult { stdout: svg }
    expect run_command("in -o out") == CommandResult {}
    expect read_file("out") == svg
  })
}

test "a refused explanation is shown at its mismatch, and nothing is written" with scenarios {
  with_tool(() => {
    write_file("in", start.replace("START", "STORT"))
    stderr = """
      in:7:27: letter 3 of STORT is O, but the wordplay gives A, from RAT
        wanted   STORT
        closest  START
                   ^

      """
    expect run_command(each("in", "in -o out")) == CommandResult { exit_code: 1, stderr }
    expect read_file("out") == "old"
  })
}

test "an anagram or a move that changes nothing gets no picture" with scenarios {
  (heading, wordplay, message) = each(
    (
      "Diamonds with best off for dessert (3,5)\nanswer: ICE CREAM\ndefinition: \"dessert\"",
      `synonym "Diamonds" ICE + anagram "off" (synonym "best" CREAM)`,
      "4:36: this anagram leaves CREAM",
    ),
    (
      "Boot with nothing shifted (4)\nanswer: BOOT",
      `move "shifted" (O in "Boot")`,
      "3:11: this move leaves BOOT",
    ),
    (
      "Sweet, front half to the back (6)\nanswer: BONBON",
      `move "to the back" (first 3 of synonym "Sweet" BONBON to end)`,
      "3:11: this move leaves BONBON",
    ),
    (
      "Endless broken cart is a vehicle (3)\nanswer: CAR\ndefinition: \"a vehicle\"",
      `delete "Endless" (last of anagram "broken" ("cart") = CART)`,
      "4:37: this anagram leaves CART",
    ),
    (
      "Odd horse, wild race (9)\nanswer: HORSERACE",
      `anagram "Odd" ("horse") + anagram "wild" ("race")`,
      "3:11: this anagram leaves HORSE",
    ),
  )
  with_tool(() => {
    expect run_command(each("", "-o out"), input: "clue: {heading}\nwordplay: {wordplay}\n")
      == CommandResult { exit_code: 1, stderr: "-:{message} as it is\n" }
    expect read_file("out") == "old"
  })
}

test "each kind of refusal says where it is, and why" with scenarios {
  (heading, wordplay, message) = each(
    (
      "Nothing in bat is a vessel (4)\nanswer: BOAT",
      `insert "in" (abbreviation "Nothing" O into "bat" after 2)`,
      "3:54: letter 2 of BOAT is O, but the wordplay gives A, from BAT",
    ),
    (
      "Cart without court is argon (2)\nanswer: AR",
      `delete "without" (abbreviation "court" CT from "Cart")`,
      "3:29: CT can't be deleted, as it isn't in CART",
    ),
    (
      "Endless broken cart is a curve (3)\nanswer: ARC",
      `delete "Endless" (last of anagram "broken" ("cart"))`,
      "3:37: this anagram doesn't go straight to the answer, so add = LETTERS",
    ),
    (
      "Tar without rats turning (1)\nanswer: S",
      `subtract "without" (reverse "turning" ("rats") from "Tar")`,
      "3:31: STAR can't be subtracted, as it has to be shorter than TAR",
    ),
    (
      "Wild eel shifted (3)\nanswer: ELE",
      `anagram "Wild" (move "shifted" (E in "eel"))`,
      "3:11: this anagram leaves ELE as it is",
    ),
  )
  with_tool(() => {
    result = run_command("", input: "clue: {heading}\nwordplay: {wordplay}\n")
    expect (result.exit_code, result.stdout) == (1, "")
    expect result.stderr.lines()[0] == "-:{message}"
  })
}

test "files that can't be used are reported" with scenarios {
  with_tool(() => {
    expect run_command("x")
      == CommandResult { exit_code: 2, stderr: "anatomy: \"x\": no such file or folder\n" }
    expect run_command("in -o ./in").exit_code == 2 and read_file("in") == start
    unsaved = run_command("in -o missing/out")
    expect unsaved.exit_code == 3 and unsaved.stderr.contains("missing")
    write_file("binary", [u8(255)])
    expect run_command("binary")
      == CommandResult { exit_code: 2, stderr: "anatomy: the explanation isn't UTF-8\n" }
  })
}

const bear = """
  # Monday, 4 across

  clue: Put up with an animal (4)
  answer: BEAR
  definition: "Put up with"
  definition: "an animal"
  wordplay: none

  """

test "a picture isn't saved over another explanation, or one that was edited on its way in"
    with scenarios {
  with_tool(() => {
    write_file("bear.clue", bear)
    result = run_command(each("-o bear.clue in", "-o bear.clue"), input: bear.replace("Put", "PUT"))
    expect result.exit_code == 2 and result.stdout == "" and result.stderr.contains("would replace")
    expect read_file("bear.clue") == bear
  })
}

// What may come before an explanation's first label.
table Filler | text: Str {
  blank_line | "\n"
  crlf       | "\r\n"
  indent     | " \t"
  comment    | "# Café, 4 across\n"
  old_clue   | "#clue: Animal (4)\n"
}

type Encoding = utf8 | marked_utf8 | latin1 | little_utf16 | big_utf16

fn encoded(text: Str, encoding: Encoding) -> List<u8> {
  match encoding {
    :utf8 => copy text.bytes
    :marked_utf8 => concat(["\u{feff}", text])
    :latin1 => text.char_list().map(char => u8(Int(char)))
    :little_utf16 => "\u{feff}{text}".to_utf16().flat_map(unit => copy unit.le_bytes()[..])
    :big_utf16 => "\u{feff}{text}".to_utf16().flat_map(unit => copy unit.be_bytes()[..])
  }
}

// Saves a picture over these contents, and says what became of them.
fn fate_of(contents: [u8]) -> Text {
  write_file("out", contents)
  result = run_command("in -o out")
  if result == CommandResult {} and read_file("out") == illustrate(start) { return "replaced" }
  is_refused = result.exit_code == 2 and result.stderr.contains("would replace")
  if is_refused and scenarios.read_file_bytes("out") == contents { return "kept" }
  "exit {result.exit_code}: {result.stderr}"
}

test "a file is kept just when it begins with clue:, whatever follows" (
  fillers: List<Filler>,
  encoding: Encoding,
  rest: List<u8>,
) with scenarios {
  before = fillers.map(filler => filler.text).join("")
  with_tool(() => {
    expect fate_of(encoded("{before}clue:", encoding) + rest) == "kept"
    for other in ["", "clue", "clues: 4", "Clue: 4", "# clue: 4", "<desc>\nclue: 4", "answer: A"] {
      expect fate_of(encoded("{before}{other}", encoding)) == "replaced"
    }
  })
}

test "an explanation is kept however much comes before it" with scenarios {
  (size, encoding) = (each(1 << 12, 1 << 13, 1 << 17), each(Encoding.utf8, Encoding.big_utf16))
  with_tool(() => {
    for short in 0..8 {
      comment = "#".repeat(size - short)
      expect fate_of(encoded("{comment}\nclue:", encoding)) == "kept"
      expect fate_of(encoded("{comment}clue:", encoding)) == "replaced"
    }
  })
}

test "a file that can't be read, and so might hold an explanation, is kept" with scenarios {
  with_tool(() => {
    scenarios.main_host().edit_disk(disk => {
      with Fs, Disk, FileInfo, FileControl = edit disk { file_details.chmod("out", 0o200) }
    })

    expect run_command("in -o out").exit_code == 3 and read_file("out") == "old"
  })
}

test "whatever fails, the saved picture is the old one or the new one" with scenarios {
  with_tool(() => check_all_or_nothing("in -o out"))
}

test "every example is drawn" {
  for (_, bytes) in examples { expect illustrate(bytes.utf8_lossy()).starts_with("<svg") }
}

test "a source can begin with the keyword literal" {
  svg = illustrate("""
    clue: Royal in some village roads, turning (5)
    answer: REGAL
    definition: "Royal"
    wordplay: reverse "turning" (hidden "some" (LAGER in literal "village roads"))
    """)
  expect svg.contains("<desc>Find LAGER hidden. Reverse LAGER.</desc>")
}

fn digest_of(text: Str) -> Text { codec.hex(sha256.sha256(illustrate(text))[..8]) }

// These catch any change to the layout, the colours or the wording, which no other test pins down.
test "a picture's look stays the same, to the byte" {
  digests = [
    ("astronomer.clue", "d84bdf3fd530ce95"),
    ("gown.clue", "ab160d8d73b7ba33"),
    ("ice-cream.clue", "5c93874cc44e4c3d"),
    ("listen.clue", "97d892626f741701"),
    ("regal.clue", "d949e102dd659c38"),
    ("start.clue", "c0ad47044f27b5ad"),
  ]
  for (name, digest) in digests {
    example = examples.first_where(file => file.0 == name) else panic("it's an example")
    expect digest_of(example.1.utf8_lossy()) == digest
  }

  expect digest_of("clue: The dark\nanswer: KNIGHT\nwordplay: homophone \"dark\" KNIGHT")
    == "2e222bae4cd720c1"
}

// Each has open choices, and its best reading already changes every word that has to change.
test "avoiding idle steps doesn't sway a picture that has none" {
  (answer, wordplay, digest) = each(
    ("B", `keep "the" (first of move "or" (O in synonym "cat" BOTOP))`, "6e439f75acd20d69"),
    ("FINAE", `anagram "or" (insert "the" ("a" into "fine"))`, "cb95b84bb9de08eb"),
    (
      "NAAB",
      `anagram "or" (subtract "the" (synonym "cat" AN from synonym "dog" BANANA))`,
      "bff56d78a3d5e3ec",
    ),
    ("BOOT", `move "the" (B in move "or" (O in synonym "cat" BOOT))`, "1a4e8dd01301372b"),
  )
  expect digest_of(written(answer, wordplay)) == digest
}

// The model accepts any reading with the fewest crossings, so only these hold the search to the
// order in which it tries them.
test "the same reading is drawn when several cross equally" {
  shorter = `delete "the" (synonym "a" A from synonym "cat" ABA)`
  (answer, wordplay, digest) = each(
    ("A", "delete \"or\" ({shorter} from synonym \"dog\" ABA)", "c7b3061dfcfde156"),
    (
      "A",
      `delete "or" (synonym "dog" BAB from move "the" (A in synonym "cat" BAAB))`,
      "348297ef60a140c2",
    ),
  )
  expect digest_of(written(answer, wordplay)) == digest
}

// Changes one byte of an example, or truncates it there.
test "damaged input is drawn or refused" (example: u8, position: u16, new_byte: u8?) {
  var input = copy examples[Int(example) % examples.size].1
  index = Int(position) % input.size
  if new_byte is some(byte) { input[index] = byte } else { input.truncate(index) }
  text = input.utf8_lossy()
  _ = tasks.isolated(limits: tasks.Limits { cpu: :total(1s), memory: 1 << 28 }, () => {
    illustrate(text) catch refusal { "{scan.position(text, refusal.at).line}" }
  })
}
