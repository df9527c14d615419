import tasks

fn listing(xml: [u8]) -> List<Text> {
  parse(xml).results.map((name, outcome) => "{name}: {outcome.name}")
}

fn outcome_with(children: Str, attributes: Str = "") -> Outcome {
  results =
    parse("<testsuite><testcase name='t' {attributes}>{children}</testcase></testsuite>").results
  expect results.size == 1
  results["t"]
}

fn escaped(value: Str) -> Text { value.chars.map(char => "&#{Int(char)};").join("") }

const nested = """
  <?xml version="1.0" encoding="utf-8"?>
  <testsuites name="run 17">
    <testsuite name="cart" errors="0" failures="1">
      <testcase name="adds &lt;1>" classname="cart"/>
      <testsuite name="tax" failures="1">
        <testcase name="rounds" classname="Vat"><failure><![CDATA[1 < 2]]></failure></testcase>
      </testsuite>
    </testsuite>
    <testcase name="top"><skipped/></testcase>
    <!-- tests 3 -->
  </testsuites>
  """

test "a test is named by its suites, its class and its own name" {
  expect listing(nested)
    == ["cart > adds <1>: passed", "cart > tax > Vat > rounds: failed", "top: skipped"]
}

// What one element may say of a test's package and file. A part that's none is left to the
// elements around it.
table Package | attribute: Str   | part: Str? {
  missing     | ""               | none
  empty       | "package=''"     | none
  shop        | "package='shop'" | "shop"
  rooted      | "package='/pkg'" | "/pkg"
}

table File        | attribute: Str      | part: Str? {
  missing         | ""                  | none
  empty           | "file=''"           | none
  web             | "file='web/b.js'"   | "web/b.js"
  admin           | "file='admin/b.js'" | "admin/b.js"
  one_letter      | "file='c'"          | "c"
  digit_and_colon | "file='1:b.js'"     | "1:b.js"
  word_and_colon  | "file='lib:b.js'"   | "lib:b.js"
  unix            | "file='/ci/b.js'"   | ""
  share           | `file='\\ci\b.js'`  | ""
  drive           | `file='C:\b.js'`    | ""
  lower_drive     | "file='d:b.js'"     | ""
}

// What <testsuites>, an outer suite, an inner suite and the test say, in that order.
type Nesting = [(Package, File); 4]

fn report_from(nesting: Nesting) -> Text {
  said = nesting.map(((package, file)) => "{package.attribute} {file.attribute}")
  "<testsuites {said[0]}><testsuite name='outer' {said[1]}>"
    + "<testsuite package='closed' file='closed.js'/><testsuite name='inner' {said[2]}>"
    + "<testcase name='t' {said[3]}/></testsuite></testsuite></testsuites>"
}

fn package_and_file(nesting: Nesting) -> List<Text> {
  packages = nesting.filter_map(((package, _)) => package.part)
  files = nesting.filter_map(((_, file)) => file.part)
  [packages.last() else "", files.last() else ""].map(part => "{part}")
}

test "namesakes are one test only if their packages and relative files are the same" (
  first: Nesting,
  second: Nesting,
) {
  expect (listing(report_from(first)) == listing(report_from(second)))
    == (package_and_file(first) == package_and_file(second))
}

test "a name begins with the nearest package, and the nearest file if it's relative" (
  nesting: Nesting,
) {
  start = package_and_file(nesting).filter(part => part != "").map(part => "{part} > ").join("")
  expect listing(report_from(nesting)) == ["{start}outer > inner > t: passed"]
}

test "equal neighbors in a name appear once, apart from the test's own name" {
  for (package, file, suite, name) in [
    ("t", "t", "t", "t > t"),
    ("t", "/ci/t", "t", "t > t"),
    ("t", "f", "t", "t > f > t > t"),
    ("p", "p", "s", "p > s > t"),
  ] {
    expect listing(
      "<testsuite package='{package}' file='{file}' name='{suite}'><testcase name='t'/></testsuite>"
    ) == ["{name}: passed"]
  }
}

test "a failure outside any test is named by its suite's package and file" {
  expect listing("<testsuites package='p'><testsuite name='s' file='f' errors='1'/></testsuites>")
    == ["p > f > s > (failure outside any test): failed"]
}

test "each way to state an outcome" {
  expect outcome_with(each("", "<system-out>failure</system-out>")) == :passed
  expect outcome_with(each("<failure/>", "<error/>", "<rerunFailure/>", "<rerunError/>")) == :failed
  expect outcome_with(each("<flakyFailure/>", "<flakyError/>")) == :mixed
}

test "each way for an attribute to state an outcome" {
  attribute = each("status", "result")
  for word in ["notrun", "disabled", "skipped", "suppressed", "pending"] {
    expect outcome_with("", "{attribute}='{word}'") == :skipped
    expect outcome_with("<failure/>", "{attribute}='{word}'") == :failed
  }

  for word in ["FAILED", "fail", "failure", "error", "errored", "timeout"] {
    expect outcome_with("", "{attribute}='{word}'") == :failed
  }
}

const pass_words = ["", "run", "completed", "pass", "passed", "success", "successful", "ok"]

test "a test passes only if each attribute about its outcome says so" (other: Text) {
  words = pass_words.map(word => "{word}") + ["skipped", "pending", "failure", other]
  (status, result) = (words[each(0..words.size)], words[each(0..words.size)])
  attributes = "status='{escaped(status)}' result='{escaped(result)}'"
  outcome: Outcome? = outcome_with("", attributes) catch UnknownOutcome(_) { none }
  expect (outcome is some(:passed | :mixed))
    == [status, result].all(word => pass_words.has(word.lower_ascii()))
  expect outcome is some(:failed | :mixed) or not [status, result].has("failure")
}

test "a failure outweighs whatever else is said of a test" {
  other = each("<skipped/>", "<flakyFailure/>")
  expect outcome_with("<failure/>{other}") == :failed
    and outcome_with("{other}<failure/>") == :failed
}

test "two tests with one name don't make a flaky one" {
  expect listing(
    "<testsuite><testcase name='t'><failure/></testcase><testcase name='t'/></testsuite>"
  ) == ["t: failed"]
}

table Statement | child: Str {
  pass          | ""
  skip          | "<skipped/>"
  retry         | "<flakyFailure/>"
  failure       | "<failure/>"
}

test "the worst that's said of a test stands, in one listing or in several" {
  said = [each(Statement.all), each(Statement.all), each(Statement.all)]
  expected: Outcome = if said.has(:failure) {
    :failed
  } else if said.has(:retry) {
    :mixed
  } else if said.has(:skip) {
    :skipped
  } else {
    :passed
  }

  expect outcome_with(said.map(statement => statement.child).join("")) == expected
  cases = said.map(statement => "<testcase name='t'>{statement.child}</testcase>")
  expect listing("<testsuite>{cases.join("")}</testsuite>") == ["t: {expected.name}"]
}

const skip_words = ["skip", "skipped", "notrun", "disabled", "ignored", "pending", "suppressed"]
const failure_words = ["fail", "failed", "failure", "error", "errored", "timeout"]

// The README's rule for one testcase. None means that its report is refused.
fn stated_outcome(words: [Text], statement: Statement) -> Outcome? {
  said = words.map(word => word.lower_ascii())
  if statement == :failure or said.any(word => failure_words.has(word)) { return :failed }
  if statement == :retry { return :mixed }
  if statement == :skip or said.any(word => skip_words.has(word)) { return :skipped }
  if said.all(word => pass_words.has(word)) { :passed } else { none }
}

fn expect_stated_outcome(status: Str, result: Str, statement: Statement) {
  attributes = "status='{escaped(status)}' result='{escaped(result)}'"
  outcome: Outcome? = outcome_with(statement.child, attributes) catch UnknownOutcome(_) { none }
  expect outcome == stated_outcome([status, result], statement)
}

test "each known word has its meaning, beside any other and in either case" {
  words = pass_words[..] + skip_words + failure_words + ["crashed", " ok", "skipping"]
  statement = each(Statement.all)
  for status in words {
    for result in words {
      expect_stated_outcome(status, result.upper_ascii(), statement)
      expect_stated_outcome(status.upper_ascii(), result, statement)
    }
  }
}

test "no word is accepted as a test's only outcome, unless it's a known one" (
  word: Text,
  statement: Statement,
) {
  for other in ["", "run", "pending", "failed", word] {
    expect_stated_outcome(word, other, statement)
    expect_stated_outcome(other, word, statement)
  }
}

test "what's said outside a testcase doesn't excuse its unknown word" {
  other = "<testcase name='t'>{each(Statement.all).child}</testcase>{each(Statement.all).child}"
  odd = "<testcase name='t' status='crashed'><system-out/></testcase>"
  for cases in [other + odd, odd + other] {
    expect parse("<testsuite>{cases}</testsuite>") fails UnknownOutcome {
      name: "t",
      words: ["crashed"],
    }
  }
}

test "a suite fails by itself exactly when it counts more failures than it lists" {
  said = [each(Statement.all), each(Statement.all)]
  (root, failures, errors) = (each("testsuite", "testsuites"), each(0..3), each(0..2))
  cases = said.map(statement => "<testcase name='t'>{statement.child}</testcase>")
  results =
    parse("<{root} failures='{failures}' errors='{errors}'>{cases.join("")}</{root}>").results

  listed = said.count(statement => statement is :retry | :failure)
  expect (results.get(stray_failure) == :failed) == (failures + errors > listed)
}

// Each name that marks a test, and the usual child that means the same.
fn marks() -> List<(Text, Statement)> {
  var all = List<(Text, Statement)>()
  for name in failure_words[..] + ["rerunFailure", "rerunError"] { all.push((name, :failure)) }
  for name in ["flakyFailure", "flakyError"] { all.push((name, :retry)) }
  for name in skip_words { all.push((name, :skip)) }
  all
}

// Writes an element with this name in several ways.
fn spellings(name: Str) -> List<Text> {
  capitalized = name[..1].upper_ascii() + name[1..]
  var elements = List<Text>()
  for prefix in ["", "j:", "JUnit4:", "a:b:", "skipped:", "failure:"] {
    for word in ["{name}", name.lower_ascii(), name.upper_ascii(), capitalized] {
      tag = prefix + word
      elements.extend(["<{tag}/>", "<{tag} message='m'>why<stackTrace/></{tag}>"])
    }
  }

  elements
}

// What's read of a test with these children, or none if its report is refused.
fn reading(children: Str, status: Str, failures: Int) -> List<Text>? {
  test_case = "<testcase name='t' status='{status}'>{children}</testcase>"
  listing("<testsuite failures='{failures}'>{test_case}</testsuite>") catch UnknownOutcome(_) {
    none
  }
}

// Expects the child to mean just what the usual one does, whatever else the report says.
fn expect_to_mean(child: Str, usual: Statement) {
  for status in ["", "passed", "skipped", "crashed"] {
    for other in Statement.all {
      for failures in 0..3 {
        expected = reading(usual.child + other.child, status, failures)
        expect reading(child + other.child, status, failures) == expected
        expect reading(other.child + child, status, failures) == expected
      }
    }
  }
}

test "a child that marks a skip or a failure means that, with any prefix and in either case" {
  (name, usual) = marks()[each(0..marks().size)]
  for child in spellings(name) {
    expect outcome_with(child) != :passed
    expect_to_mean(child, usual)
  }
}

test "a test's other children say nothing" {
  name = each("ok", "passed", "attachments", "system-err", "failures", "unskipped", "crashed")
  for child in spellings(name) { expect_to_mean(child, :pass) }
}

test "only the usual children count deeper in a test, or in a suite" {
  usual = [
    "failure", "error", "rerunFailure", "rerunError", "flakyFailure", "flakyError", "skipped",
  ]
  (name, _) = marks()[each(0..marks().size)]
  for tag in ["{name}", name.upper_ascii(), "j:{name}"] {
    expect outcome_with("<system-out><{tag}/></system-out>")
      == if usual.has(tag) { outcome_with("<{tag}/>") } else { :passed }

    results = parse("<testsuite><{tag}/><testcase name='t'/><{tag}/></testsuite>").results
    expect results["t"] == :passed
    expect results.has(stray_failure) == (usual.has(tag) and tag != "skipped")
  }
}

test "no other attribute of a test or of its suite changes its outcome" {
  said = each("ignored='true'", "failure='boom'", "skipped='1'", "j:status='failed'")
  suite = "<testsuite status='{each("failed", "skipped")}' {said}>"
  expect listing("{suite}<testcase name='t' {said}/></testsuite>") == ["t: passed"]
}

test "a test that's only quoted isn't a pass" {
  (start, end) = each(("<!--", "-->"), ("<![CDATA[", "]]>"), ("<?note", "?>"))
  expect listing("<testsuite>{start} > <testcase name='t'/> {end}</testsuite>") == []
}

test "a failure outside any test is kept" {
  stray = "s > (failure outside any test): failed"
  expect listing("<testsuite name='s'><error/></testsuite>") == [stray]
  expect listing("<testsuites errors='1'><testsuite name='s' errors='1'/></testsuites>") == [stray]
  expect listing(
    "<testsuite name='s' failures='2'><testcase name='t'><failure/></testcase></testsuite>"
  ) == ["s > t: failed", stray]
}

test "control characters in a name are spelled out" {
  expect listing("<testsuite><testcase name='a&#10;&#27;&#x202e;'/></testsuite>")
    == [`a\u000a\u001b\u202e: passed`]
}

test "each byte that isn't UTF-8 is spelled out in a name" {
  byte: List<u8> = [u8(each(0x80..0x100))]
  expect listing(concat(["<testsuite><testcase name='é", byte, "'/></testsuite>"]))
    == ["é\\u10fe{byte[0].hex(2)}: passed"]
}

test "a test's output needn't be UTF-8" {
  garbage: List<u8> = [0xff, 0]
  expect listing(concat(["<testsuite><testcase name='t'>", garbage, "</testcase></testsuite>"]))
    == ["t: passed"]
}

test "other documents are refused" {
  expect parse(each("<html/>", "ok 1 - tap", "<testsuite errors='many'/>")) fails InvalidReport {
    ..,
  }
}

test "a file that's empty or isn't JUnit XML is refused for that, even after a declaration" {
  start = each("", "<?xml version='1.0'?>")
  expect parse(start) fails InvalidReport { reason: "it's empty" }
  expect parse("{start}<html/>") fails InvalidReport {
    reason: "expected <testsuites> or <testsuite>, not <html>",
  }
}

test "a report that was cut short anywhere is refused" {
  for size in 0..nested.size {
    expect parse(nested.bytes[..size]) fails InvalidReport { .. }
  }
}

// What a file of several reports is made of. A piece that has a listing is a whole report.
table Piece   | xml: Str                                        | listed: Str? {
  declaration | `<?xml version="1.0"?>`                         | none
  on_lines    | "<?xml\nversion='1.0'\tencoding='UTF-8' ?>\r\n" | none
  bare        | "<?XML?>"                                       | none
  stylesheet  | "<?xml-stylesheet href='junit.xsl'?>"           | none
  comment     | "<!-- <?xml version='1.0'?> -->"                | none
  no_tests    | "<testsuites/>"                                 | ""
  pass        | "<testsuite><testcase name='a'/></testsuite>"   | "a: passed"
  failure     | "<testsuite><testcase name='b'><error/></testcase></testsuite>" | "b: failed"
}

fn Piece.is_declaration(self) -> Bool { self is :declaration | :on_lines | :bare }

fn expect_each_declaration_to_need_a_report(pieces: [Piece], start: Str, end: Str) {
  xml = start + pieces.map(piece => piece.xml).join("") + end
  is_whole = pieces
    .split_where(piece => piece.is_declaration())[1..]
    .all(after => after.any(piece => piece.listed is not none))
  if is_whole and xml.contains("<testsuite") {
    listed = pieces.map(piece => "{piece.listed else ""}").filter(line => line != "")
    expect Set.of(listing(xml)) == Set.of(listed)
  } else {
    expect parse(xml) fails InvalidReport { .. }
  }
}

test "a file is read exactly when a whole report follows each of its declarations" {
  pieces = [each(Piece.all), each(Piece.all), each(Piece.all)]
  for last in Piece.all {
    expect_each_declaration_to_need_a_report(pieces[..] + [last], "", "")
  }
}

test "each declaration in a long file needs a whole report, even if one suite wraps them all" (
  pieces: List<Piece>,
) {
  (start, end) = each(
    ("", ""),
    ("<testsuites>", "</testsuites>"),
    ("<?xml version='1.0'?><testsuites>", "</testsuites>"),
  )
  expect_each_declaration_to_need_a_report(pieces, start, end)
}

// Has each kind of markup that could be cut, and take in the start of the next report.
const commented = """
  <?xml version="1.0"?>
  <?xml-stylesheet href="junit.xsl"?>
  <!DOCTYPE testsuites>
  <!-- run 17 -->
  <testsuites>
    <!-- tests 1 -->
    <testsuite name='cart'><testcase name="adds"><system-out>ok</system-out></testcase></testsuite>
  </testsuites>
  """

test "a report that was cut short anywhere is refused beside whole ones" {
  (before, after) = (each("", commented), each("", commented))
  expect listing(concat([before, commented, after])) == ["cart > adds: passed"]
  for report in [commented, nested] {
    for size in 1..report.size {
      expect parse(concat([before, report.bytes[..size], after])) fails InvalidReport { .. }
    }
  }
}

test "a declaration that's quoted in a test's output begins no report" {
  quote = each(
    "<?xml version='1.0'?>",
    "<?xml version='1.0'?><order/><?xml version='1.0'?>",
    "<?php echo '<?xml version=\"1.0\"?>';",
    "&lt;?xml version='1.0'?&gt;",
    "<![CDATA[<?xml version='1.0'?>]]>",
    "<![CDATA[<?xml version='1.0'?><a><![CDATA[b]]]]><![CDATA[></a>]]>",
    "<!-- <?xml version='1.0'?> -->",
  )
  output = "<system-out>{quote}</system-out>"
  expect listing("<testsuite><testcase name='t'>{output}{quote}</testcase>{output}</testsuite>")
    == ["t: passed"]
}

test "a damaged report causes no panic or hang" (position: u16, byte: u8) {
  var damaged = copy nested.bytes
  damaged[Int(position) % damaged.size] = byte
  _ = tasks.isolated(
    limits: tasks.Limits { cpu: :total(1s), memory: 1 << 28 },
    () => (parse(damaged).results.size) catch InvalidReport(_) { 0 },
  )
}
