// Writes each element as its name and its attribute x, with its children, in parentheses.
fn outline(text: Str) -> Text {
  var out = ""
  each_tag(text, tag => match tag {
    :open(element) => out.add("({element.name}{element.attribute("x")}")
    :close => out.add(")")
    :declaration | :end => {}
  })

  out
}

test "elements and attributes" {
  expect outline(`<a x="1>"><b y="" x = '"2'/>text<c ></c ></a>`) == `(a1>(b"2)(c))`
  expect outline("\u{FEFF}<?xml version='1.0'?>\n<!DOCTYPE a>\n<a/>\n") == "(a)"
}

test "tags in comments and CDATA aren't elements" {
  expect outline("<a><!-- <b/> --><![CDATA[</a><c/>]]></a>") == "(a)"
}

test "references are replaced once" {
  expect unescape("&lt;&gt;&quot;&apos;&#233;&#x1F600;&amp;lt;") == `<>"'é😀&lt;`
  expect unescape("a & b &nbsp; &#xD800; &#99999999999;&")
    == "a & b &nbsp; &#xD800; &#99999999999;&"
}

test "a broken document is refused" {
  broken = each(
    "<a>",
    "<a",
    "<a></b>",
    "</a>",
    "<a x/>",
    "<a x=1/>",
    "<a x='/>",
    "<a/>x",
    "x",
    "<a><!--</a>",
    "<>",
  )
  expect outline(broken) fails scan.ParseError { .. }
}

test "a document that declares entities is refused, since one could hide a failure" {
  expect outline(`<!DOCTYPE a [<!ENTITY e "<b/>">]><a>&e;</a>`) fails scan.ParseError { .. }
}
