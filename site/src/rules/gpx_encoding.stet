// Turns a GPX file's bytes into text. Most are UTF-8, but some older programs write others.

type Encoding = utf16 | windows_1252 | utf8_or_latin_1 | utf8

// Returns none if the file has to be UTF-8, and isn't.
pub fn decode(file: [u8]) -> Text? {
  match encoding_of(file) {
    :utf16 => from_utf16(file)
    :windows_1252 => from_windows_1252(file)
    :utf8_or_latin_1 => file.utf8() else Text.from_latin1(file)
    :utf8 => file.utf8()
  }
}

// The first of these that fits decides.
fn encoding_of(file: [u8]) -> Encoding {
  if file.starts_with([0xff, 0xfe]) or file.starts_with([0xfe, 0xff]) { return :utf16 }

  // As in a browser, ISO-8859-1 means Windows-1252.
  first_tag = file.cut('>').0.lower_ascii()
  if declared_in(first_tag) is some("windows-1252" | "iso-8859-1") { return :windows_1252 }

  // This lets in a near relation, such as ISO-8859-15, or a declaration that's badly written.
  if first_tag.contains("windows-1252") or first_tag.contains("iso-8859-1") {
    return :utf8_or_latin_1
  }

  :utf8
}

// Nothing is declared in a file that begins with a byte order mark.
fn declared_in(first_tag: [u8]) -> Text? {
  attributes = try (try first_tag.trim().strip_prefix("<?xml")).utf8()
  value = try attributes.cut_text("encoding").1
  Text(try value.replace("'", "\"").split('"').list().get(1))
}

fn from_utf16(file: [u8]) -> Text {
  is_little_endian = file[0] == 0xff
  Text.from_utf16(List.filled_by(file.size / 2, i => {
    (if is_little_endian { file.le16(2 * i) } else { file.be16(2 * i) }) else panic("it's in range")
  }))
}

// Windows-1252 is Latin-1, but with these for the bytes from 0x80. This copy of Stet has no library
// for it.
const windows_extras = [
  '€', '\u{81}', '‚', 'ƒ', '„', '…', '†', '‡', 'ˆ', '‰', 'Š', '‹', 'Œ', '\u{8d}', 'Ž', '\u{8f}',
  '\u{90}', '‘', '’', '“', '”', '•', '–', '—', '˜', '™', 'š', '›', 'œ', '\u{9d}', 'ž', 'Ÿ',
]

// Nearly all of a file is ASCII, which is much quicker to take a run at a time.
fn from_windows_1252(file: [u8]) -> Text {
  var text = "", run_start = 0
  for at, byte in file {
    if byte < 0x80 { continue }
    text.add(file[run_start..at].utf8_lossy())
    text.push_char(windows_extras.get(Int(byte) - 0x80) else Char(byte))
    run_start = at + 1
  }

  text + file[run_start..].utf8_lossy()
}
