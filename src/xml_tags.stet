// Reads the tags of one or more XML documents. It's strict about their nesting, so that one that
// was cut short is refused. It skips the text between them, where runners put whatever a test
// printed.
import scan { Scanner }

pub type Element { pub readonly name: Str, attributes: List<(Str, Str)> }
pub type Tag = open(Element) | close | declaration | end

const name_ends = ascii_set(" \t\r\n<>/=\"'")

// Returns the attribute's value, which is empty if it's missing.
pub fn Element.attribute(self, name: Str) -> Text {
  (_, value) = @attributes.first_where(((key, _)) => key == name) else return ""
  unescape(value)
}

// An empty element, such as <a/>, is opened and then closed. The last tag of a whole text is
// `:end`.
pub fn each_tag<E>(text: Str, handle: fn(Tag) fails E) {
  var scanner = scan.new(text.trim_prefix("\u{FEFF}")), open_names = List<Str>()
  loop {
    start = scanner.offset()
    between = scanner.eat_until('<')
    if open_names.is_empty() and not between.is_blank() {
      fail scanner.error_at(start, "expected an XML tag")
    }

    if scanner.is_at_end() { break }
    if skip_other_markup(edit scanner) is some(markup) {
      if runs_into_next_document(markup, is_in_element: not open_names.is_empty()) {
        fail scanner.error_at(start + between.size, "this is cut short by the next XML declaration")
      }

      if is_declaration(markup) { handle(:declaration) }
    } else if scanner.eat("</") {
      expected = open_names.pop() else fail scanner.error("this tag closes nothing")
      if read_name(edit scanner) != expected { fail scanner.error("expected </{expected}>") }
      scanner.expect_token(">")
      handle(:close)
    } else {
      scanner.expect_token("<")
      name = read_name(edit scanner)
      handle(:open(Element { name, attributes: read_attributes(edit scanner) }))
      if scanner.eat("/") { handle(:close) } else { open_names.push(name) }
      scanner.expect_token(">")
    }
  }

  if open_names.last() is some(name) { fail scanner.error("the file ends before </{name}>") }
  handle(:end)
}

// Skips and returns a comment, a CDATA section, an instruction or a declaration, if one is next.
fn skip_other_markup(edit scanner: Scanner) -> Str? {
  offset = scanner.offset()
  for (start, end) in [("<!--", "-->"), ("<![CDATA[", "]]>"), ("<?", "?>"), ("<!DOCTYPE", ">")] {
    if scanner.eat(start) {
      _ = scanner.eat_until_text(end)
      scanner.expect_token(end)
      return scanner.text_since(offset)
    }
  }

  none
}

// An instruction whose name only begins this way, such as <?xml-stylesheet ...?>, isn't one.
fn is_declaration(markup: Str) -> Bool {
  markup.first_bytes(5).equals_no_case_ascii("<?xml")
    and markup.get(5) is some(' ' | '\t' | '\r' | '\n' | '?')
}

// Markup that was cut short takes in the start of the next document, and so may seem whole. A
// comment then ends with a later one. Other markup inside an element may just be quoting XML.
fn runs_into_next_document(markup: Str, is_in_element: Bool) -> Bool {
  (_, some(after_declaration)) = markup[1..].cut_text("<?xml") else return false
  if markup.starts_with("<!--") { after_declaration.contains("<!--") } else { not is_in_element }
}

fn read_name(edit scanner: Scanner) -> Str {
  name = scanner.eat_until_one_of(name_ends)
  if name.is_empty() { fail scanner.error("expected a name") }
  name
}

fn read_attributes(edit scanner: Scanner) -> List<(Str, Str)> {
  var attributes = List<(Str, Str)>()
  while scanner.skip_to_token() is not (some('/' | '>') | none) {
    name = read_name(edit scanner)
    scanner.expect_token("=")
    quote = if scanner.skip_to_token() == '\'' { "'" } else { "\"" }
    scanner.expect_token(quote)
    attributes.push((name, scanner.eat_until_text(quote)))
    scanner.expect_token(quote)
  }

  attributes
}

// An ampersand that starts no known reference stands for itself.
fn unescape(value: Str) -> Text {
  var text = ""
  for at, part in value.split('&').list() {
    if at == 0 {
      text.add(part)
    } else if part.cut(';') is (reference, some(rest))
        and referenced_char(reference) is some(char) {
      text.push_char(char)
      text.add(rest)
    } else {
      text.add("&{part}")
    }
  }

  text
}

fn referenced_char(reference: Str) -> Char? {
  match reference {
    "amp" => '&'
    "lt" => '<'
    "gt" => '>'
    "quot" => '"'
    "apos" => '\''
    else => {
      digits = try reference.strip_prefix("#")
      code = if digits.strip_prefix("x") is some(hex) {
        hex.parse_digits(16)
      } else {
        digits.parse_digits(10)
      }

      Char.of(try u32.of(try code))
    }
  }
}
