// anatomy [FILE] [-o OUT]
//
// Reads the explanation of a cryptic clue, and draws it.
import cli
import io
import scan
import ./anatomy { Anatomy }
import ./explanation { Refusal }
import ./notation
import ./picture
import ./search

const refused = 1
const bad_usage = 2
const output_lost = 3

const byte_order_mark = "\u{feff}"

// Draws how the words of a cryptic clue become its answer, as SVG.
data Options {
  file: cli.FileOrDash?,  // the explanation, or standard input if there's none
  out: cli.FileOrDash?,   // save the picture here instead of printing it
}

Options is cli.Cli { file as "FILE", out as "-o --out" }

fn main() -> u8 {
  // An explanation that's refused gets no picture, and changes no file.
  claim before io.save_or_print(_, _) { search.solve returned _ }
  claim before io.save_or_print(path, _) { holds_explanation(output: path) returned false }
  claim never uses files except [
    io.is_same_file,
    io.reader,
    io.reader_or_stdin,
    io.Reader.fill,
    io.Reader.read_all,
    io.save_or_print,
    io.stat,
  ]

  options = cli.read<Options>("anatomy") catch e { return cli.report(e) }
  (input, output) = (options.file?.path(), options.out?.path())
  bytes = io.reader_or_stdin(input).read_all() catch e {
    return io.report(bad_usage, "anatomy: {e}")
  }

  contents = bytes.utf8() else return io.report(bad_usage, "anatomy: the explanation isn't UTF-8")
  text = contents.trim_prefix(byte_order_mark)
  svg = illustrate(text) catch refusal {
    place = scan.position(text, refusal.at)
    name = options.file?.text() else "-"
    io.print_error("{name}:{place.line}:{place.column}: {refusal.message}")
    return refused
  }

  is_in_the_way = holds_explanation(output, input) catch e {
    return io.report(output_lost, "anatomy: {e}")
  }

  if is_in_the_way {
    return cli.report(cli.invalid("anatomy", "--out would replace the explanation"))
  }

  io.save_or_print(output, add => add(svg)) catch e {
    return io.report(output_lost, "anatomy: {e}")
  }

  0
}

// A pipe or a device is never read, and a file only as far as it takes to tell.
fn holds_explanation(output: Path?, input: Path?) -> Bool {
  path = output else return false
  if input is some(named) and io.is_same_file(named, path) { return true }
  stat = io.stat(path) else return false
  if stat.kind is not :file or stat.size == 0 { return false }

  var reader = io.reader(path), wanted = 4096
  loop {
    is_whole = reader.fill(wanted) < wanted
    if notation.is_explanation(decoded(reader.buffered())) is some(verdict) { return verdict }
    if is_whole { return false }
    wanted *= 2
  }
}

// An explanation that was saved in the wrong encoding can't be drawn, but is still worth keeping.
fn decoded(bytes: [u8]) -> Text {
  text = match bytes {
    [0xff, 0xfe, ..] => Text.from_utf16(bytes.chunks(2).filter_map(unit => unit.le16(0)))
    [0xfe, 0xff, ..] => Text.from_utf16(bytes.chunks(2).filter_map(unit => unit.be16(0)))
    else => bytes.utf8_lossy()
  }

  text.trim_prefix(byte_order_mark)
}

fn illustrate(text: Str) -> Text fails Refusal { picture.draw(Anatomy(text)) }
