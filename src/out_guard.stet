// Keeps --out from overwriting a plan.
import io
import unicode
import ./plan_lines { Keyword, split_lines }

pub type OutputIsPlan {}

// Reads the input, and fails if saving to `out` would destroy a plan. That takes two checks.
// - The file that PLAN names is a plan whatever it holds, even a draft with no "event:" line. This
//   is checked before the read, which would wait forever if both named one pipe.
// - Any other file is known by its contents. This is checked after the read, since whatever feeds
//   the input may still be writing that file, as in `… | tee plan | bowtie --out plan`.
pub fn read_input(source: Path?, out: Path?) -> List<u8> {
  if source is some(from) and out is some(to) and io.is_same_file(from, to) { fail OutputIsPlan {} }
  input = io.reader_or_stdin(source).read_all()
  if out is some(to) and holds_plan(to) { fail OutputIsPlan {} }
  input
}

// A pipe doesn't say which file it came from, so a plan has to be known by its contents. Only an
// ordinary file is read, since reading a pipe or a device could wait forever.
pub fn holds_plan(path: Path) -> Bool {
  if io.stat(path)?.kind is not some(:file) { return false }
  var file = io.reader(path)
  while file.read_line() is some(line) {
    if has_event_line(line) { return true }
  }

  false
}

// Whether there's an "event:" line, whatever mistakes are in it or around it. One mistake is the
// wrong encoding: UTF-16 has a zero beside each of the keyword's letters, and a mark at its start
// that isn't UTF-8.
fn has_event_line(bytes: [u8]) -> Bool {
  split_lines(bytes.utf8_lossy().replace("\u{0}", "")).any(line => {
    (start, some(_)) = line.cut(':') else return false
    unicode.trim_where(start, is_padding).equals_no_case_ascii(Keyword.event.name)
  })
}

fn is_padding(char: Char) -> Bool {
  char.is_space() or unicode.is_default_ignorable(char) or char == '\u{fffd}'
}
