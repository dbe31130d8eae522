// The lines of a workload. README.md says what each one means.

pub type Step =
  | new(name: Str, links: Size, data_bytes: Size)
  | link(name: Str, slot: Size, target: Str)
  | unlink(name: Str, slot: Size)
  | write(name: Str, offset: Size, bytes: Size)
  | read(name: Str)
  | root(name: Str)
  | unroot(name: Str)
  | pause

pub type BadLine = not_utf8 | unknown_step(Text) | wrong_operands(usage: Text) | bad_number(Text)

pub BadLine is Shown {
  fn text(self) -> Text {
    match self {
      :not_utf8 => "the line isn't UTF-8"
      :unknown_step(word) => "there's no step called '{word}'"
      :wrong_operands(usage) => "expected '{usage}'"
      :bad_number(word) => "'{word}' isn't a whole number from 0 to 2^56"
    }
  }
}

const usages: List<Text> = [
  "new NAME LINKS BYTES",
  "link NAME SLOT TARGET",
  "unlink NAME SLOT",
  "write NAME OFFSET BYTES",
  "read NAME",
  "root NAME",
  "unroot NAME",
  "pause",
]

// Returns none for a line that's blank, or only a comment.
pub fn parse(line: [u8]) -> Step? fails BadLine {
  text = line[..line.find_or_end('#')].utf8() else fail :not_utf8

  // No step has five words, so a fifth is enough to refuse the line.
  var words: [Str; 5] = [""; 5], count = 0
  for word in text.words() {
    words[count] = word
    count += 1
    if count == words.size { break }
  }

  match words[..count] {
    [] => none
    ["new", name, links, bytes] => :new(name, number(links), number(bytes))
    ["link", name, slot, target] => :link(name, number(slot), target)
    ["unlink", name, slot] => :unlink(name, number(slot))
    ["write", name, offset, bytes] => :write(name, number(offset), number(bytes))
    ["read", name] => :read(name)
    ["root", name] => :root(name)
    ["unroot", name] => :unroot(name)
    ["pause"] => :pause
    [verb, ..] => {
      usage = usages.first_where(each => each.cut(' ').0 == verb) else fail :unknown_step(verb)
      fail :wrong_operands(usage)
    }
  }
}

fn number(word: Str) -> Size fails BadLine {
  value = word.parse_digits(10) else fail :bad_number(word)
  Size.of(value) else fail :bad_number(word)
}
