import ./gpx
import ./gpx_fixtures { ridge_with_name }

// What the bytes from 0x80 mean, by the Encoding Standard's index. The rest are their own numbers.
const code_points = [
  0x20ac, 0x0081, 0x201a, 0x0192, 0x201e, 0x2026, 0x2020, 0x2021, 0x02c6, 0x2030, 0x0160, 0x2039,
  0x0152, 0x008d, 0x017d, 0x008f, 0x0090, 0x2018, 0x2019, 0x201c, 0x201d, 0x2022, 0x2013, 0x2014,
  0x02dc, 0x2122, 0x0161, 0x203a, 0x0153, 0x009d, 0x017e, 0x0178,
]

fn name_in(name: [u8], declaration: Str) -> Text? {
  found = gpx.read(ridge_with_name(name, declaration)) catch _ { return none }
  found.waypoints[0].name
}

test "every byte has its meaning in Windows-1252, even where the file could pass for UTF-8" {
  declaration = each(
    `<?xml version="1.0" encoding="windows-1252"?>`,
    `<?xml version="1.0" encoding="ISO-8859-1"?>`,
    "\n<?xml version='1.0'\n  encoding = 'Windows-1252' standalone='yes' ?>",
  )

  for byte in 0x80..=0xff {
    meaning = Char.of(code_points.get(byte - 0x80) else byte) else panic("it's a character")
    expect name_in(['a', u8(byte), 'z'], declaration) == "a{meaning}z"
    expect name_in([0xc9, u8(byte)], declaration) == "É{meaning}"
  }
}

test "a file that declares neither is UTF-8, or else Latin-1 if it declares a near relation" {
  (windows, latin_9) = (`<?xml encoding="windows-1252"?>`, `<?xml encoding="ISO-8859-15"?>`)
  for start in ["", "<!-- encoding='windows-1252' -->", "\u{feff}{windows}", latin_9] {
    expect name_in("Hütte’s", start) == "Hütte’s"
  }

  expect name_in([0xfc, 0x92], latin_9) == "ü\u{92}"
  for encoding in ["UTF-8", "windows-1250", "ISO-8859-2"] {
    expect name_in([0xfc, 0x92], "<?xml encoding='{encoding}'?>") is none
  }
}

test "UTF-16's byte order mark outranks any declaration" {
  declaration = "<?xml encoding='{each("windows-1252", "ISO-8859-15")}'?>"
  mark: [u8] = each([0xff, 0xfe], [0xfe, 0xff])
  expect decode(concat([mark, declaration]))?.starts_with("\u{feff}") == true
}
