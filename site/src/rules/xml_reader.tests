// The root's attribute x and its text, or else the fault.
fn root(text: Str) -> Text {
  var reader = Reader(text)
  {
    if not reader.next_child(0) { return "nothing" }
    found = "{reader.attribute("x") else "-"} {reader.inner_text()}"
    if reader.next_child(0) { "two roots" } else { found }
  } catch fault {
    "{fault.why}, {fault.line}"
  }
}

test root {
  `<!DOCTYPE a><a y="/>" x = '1&lt;2'/>` => "1<2 "
  `<a>&#233;&#xe9;<b>&apos;</b><![CDATA[&<]]></a >` => "- éé'&<"
  `<a><!-- </a> --><?b </a>?></a>`       => "- "
  "<a>\n<b></a></b>"                     => "its tags don’t match, 2"
  "<a>\n\n<b x='1"                       => "it ends too soon, 3"
  `<a x=1></a>`                          => "a tag is garbled, 1"
  `<a x="1" x="2"/>`                     => "a tag is garbled, 1"
  `<a>Tea & cake</a>`                    => "an & isn’t escaped, 1"
  `<a>&#xd800;</a>`                      => "an & isn’t escaped, 1"
  `<a/>b`                                => "there’s text outside its elements, 1"
}

type Piece = Int where 0 <= it < 14

test "any jumble of markup is read or refused" (pieces: List<Piece>) {
  all = ["<a", "<", "</a", ">", "/", " x", "=", "'", "&", "#1;", "é", "<![CDATA[", "]]>", "<!--"]
  expect not root(pieces.map(piece => all[piece]).join("")).is_empty()
}
