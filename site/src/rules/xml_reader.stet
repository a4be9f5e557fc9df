// Reads as much of XML as GPX needs, an element at a time. Prefixes on names are ignored.

pub data Malformed { why: Text, line: Int }

const blank = ascii_set(" \t\r\n")
const name_end = ascii_set(" \t\r\n/<>=\"'")

type Token = start | end | words([u8]) | verbatim([u8]) | finished

pub type Reader {
  text: [u8],
  at: Int = 0,
  // The names of the elements that it's inside, and the attributes of the last that began.
  open: List<[u8]> = [],
  attributes: List<([u8], [u8])> = [],
  // That one was written as <name/>.
  is_empty: Bool = false,
}

pub fn Reader.new(text: Str) -> Reader { Reader { text: text.trim_prefix("\u{feff}").bytes } }

pub fn Reader.depth(self) -> Int { @open.size }

// Whether the element that has just begun has this name.
pub fn Reader.is_named(self, name: Str) -> Bool {
  (whole, local) = @open[@open.size - 1].cut(':')
  (local else whole) == name.bytes
}

pub fn Reader.attribute(self, name: Str) -> Text? fails Malformed {
  @unescaped((try @attributes.first_where(it => it.0 == name.bytes)).1)
}

// Moves to the next child of the element that's open at this depth, or returns false at its end.
// The document itself is at depth 0.
pub fn Reader.next_child(edit self, depth: Int) -> Bool fails Malformed {
  loop {
    match @next() {
      :start => if @open.size == depth + 1 { return true }
      :end => if @open.size < depth { return false }
      :finished => return false
      else => {}
    }
  }
}

// All the text in the element that has just begun.
pub fn Reader.inner_text(edit self) -> Text fails Malformed {
  var text = ""
  depth = @open.size
  while @open.size >= depth {
    match @next() {
      :words(words) => text.add(@unescaped(words))
      :verbatim(words) => text.add(words.utf8_lossy())
      else => {}
    }
  }

  text
}

fn Reader.fault(self, why: Str) -> Malformed {
  Malformed { why, line: @text[..@at].count(byte => byte == '\n') + 1 }
}

fn Reader.cut_off(self) -> Malformed { Reader { ..self, at: @text.size }.fault("it ends too soon") }

fn Reader.next(edit self) -> Token fails Malformed {
  from self

  if replace(edit @is_empty, false) {
    _ = @open.pop()
    return :end
  }

  loop {
    if @at == @text.size {
      return if @open.is_empty() { :finished } else { fail @cut_off() }
    }

    if @text[@at] != '<' {
      start = @at
      @at += @text[@at..].find('<') else (@text.size - @at)
      words = @text[start..@at]
      if not @open.is_empty() { return :words(words) }
      if not words.trim().is_empty() { fail @fault("there’s text outside its elements") }
    } else if @skip("</") {
      name = @name()
      if not @until(">").trim().is_empty() or @open.pop() != name {
        fail @fault("its tags don’t match")
      }

      return :end
    } else if @skip("<![CDATA[") {
      return :verbatim(@until("]]>"))
    } else if @skip("<!--") {
      _ = @until("-->")
    } else if @skip("<?") {
      _ = @until("?>")
    } else if @skip("<!DOCTYPE") {
      _ = @until(">")
    } else {
      @read_start_tag()
      return :start
    }
  }
}

fn Reader.read_start_tag(edit self) fails Malformed {
  @at += 1
  @open.push(@name())
  @attributes.clear()
  while not @skip(">") {
    if @skip("/") {
      if not @until(">").is_empty() { fail @fault("a tag is garbled") }
      @is_empty = true
      return
    }

    name = @name()
    has_value = @skip("=")
    @at = @text.skip(@at, blank)
    quote = if @skip("\"") { "\"" } else if @skip("'") { "'" } else { "" }
    value = @until(if quote.is_empty() { ">" } else { quote })
    if not has_value or quote.is_empty() or value.has('<') or @attributes.any(it => it.0 == name) {
      fail @fault("a tag is garbled")
    }

    @attributes.push((name, value))
    @at = @text.skip(@at, blank)
  }
}

// This passes over any blanks after it.
fn Reader.name(edit self) -> [u8] fails Malformed {
  from self

  rest = @text[@at..]
  size = rest.find_in(name_end) else fail @cut_off()
  if size == 0 { fail @fault("a tag is garbled") }
  @at = @text.skip(@at + size, blank)
  rest[..size]
}

fn Reader.skip(edit self, mark: Str) -> Bool {
  is_next = @text[@at..].starts_with(mark)
  if is_next { @at += mark.size }
  is_next
}

// Moves past a mark, and returns what came before it.
fn Reader.until(edit self, mark: Str) -> [u8] fails Malformed {
  from self

  rest = @text[@at..]
  size = rest.find_bytes(mark) else fail @cut_off()
  @at += size + mark.size
  rest[..size]
}

fn Reader.unescaped(self, words: [u8]) -> Text fails Malformed {
  written = words.utf8_lossy()
  if not words.has('&') { return written }
  parts = written.split('&').list()
  var text = Text(parts[0])
  for part in parts[1..] {
    (name, some(rest)) = part.cut(';') else fail @fault("an & isn’t escaped")
    text.push_char(character(name) else fail @fault("an & isn’t escaped"))
    text.add(rest)
  }

  text
}

fn character(name: Str) -> Char? {
  match name {
    "amp" => '&'
    "lt" => '<'
    "gt" => '>'
    "quot" => '"'
    "apos" => '\''
    else => if name.strip_prefix("#x") is some(digits) {
      Char.of(try digits.parse_digits(16))
    } else {
      Char.of(try (try name.strip_prefix("#")).parse_digits(10))
    }
  }
}
