// Reads JUnit XML. Where a report is unclear about a test, the reading is the one that can't hide a
// failure or make up a pass.
import scan
import system
import ./marks { is_pass_word, mark_of }
import ./reports { Outcome, Results, TestName }
import ./xml_tags { Element, Tag }

pub data Parsed { results: Results, is_timestamped: Bool }

pub type InvalidReport { pub reason: Text }

// These words may mean that the test failed, and nothing else says that it didn't pass.
pub data UnknownOutcome { name: TestName, words: List<Text> }

// Stands for a failure that belongs to no test, such as a build error. It never passes, so it can't
// be quarantined.
const stray_failure = "(failure outside any test)"

type Kind = suite | test_case | other

// Where a test is defined, which tells it from its namesakes. A part is empty if it's missing.
type Origin { package: Text = "", file: Text = "" }

// An element that hasn't been closed yet.
type Scope {
  kind: Kind,
  origin: Origin = Origin {},
  names: List<Text> = [],          // what it adds to a test's full name
  mark: Outcome? = none,           // the worst on it or inside it
  unknown_words: List<Text> = [],  // in a test's status or result
  declared_failures: i128 = 0,     // by a suite's attributes
  listed_failures: i128 = 0,       // by the elements inside it
}

type Reader {
  scopes: List<Scope> = [],
  results: Results = Results(),
  has_root: Bool = false,
  awaits_report: Bool = false,  // whether the last tag was a declaration that begins one
  is_timestamped: Bool = false,
}

pub fn parse(contents: [u8]) -> Parsed {
  var reader = Reader {}

  // A report needn't be UTF-8. This gives each other byte a character of its own, so that different
  // names stay different.
  text = system.decode_file_name(contents)
  xml_tags.each_tag(text, tag => reader.read(tag)) catch scan.ParseError(e) {
    fail InvalidReport { reason: "line {e.line}: {e.message}" }
  }

  Parsed { results: reader.results, is_timestamped: reader.is_timestamped }
}

// It's inline because a call for each tag makes large reports measurably slower.
inline fn Reader.read(edit self, tag: Tag) {
  match tag {
    :open(element) => @open(element)
    :close => @close()
    :declaration => {}
    :end => if not @has_root { fail InvalidReport { reason: "it's empty" } }
  }

  // This comes last, so that a file with no report at all is refused for that.
  @refuse_missing_report(tag)
}

// Each declaration begins a report, so the very next tag has to open a suite. Any other, such as a
// second declaration or the file's end, means that the report was cut short. But a declaration in
// anything but a suite is only quoted in a test's output.
fn Reader.refuse_missing_report(edit self, just_read: Tag) {
  innermost = @scopes.last()?.kind
  if @awaits_report and not (just_read is :open(_) and innermost == :suite) {
    fail InvalidReport { reason: "an XML declaration has no report after it" }
  }

  @awaits_report = just_read is :declaration and innermost is (none | some(:suite))
}

fn Reader.open(edit self, element: Element) {
  var scope = scope_of(element, parent: @scopes.last()?.kind)
  if @scopes.is_empty() and scope.kind != :suite {
    fail InvalidReport { reason: "expected <testsuites> or <testsuite>, not <{element.name}>" }
  }

  if scope.kind != :other { scope.origin = @origin_of(element) }
  if scope.kind == :suite and element.attribute("timestamp") != "" { @is_timestamped = true }
  @has_root = true
  @scopes.push(scope)
}

// What the element leaves out comes from the suites around it.
fn Reader.origin_of(self, element: Element) -> Origin {
  var origin = Origin { package: element.attribute("package"), file: element.attribute("file") }
  if @scopes.last_where(scope => scope.kind == :suite) is some(suite) {
    if origin.package.is_empty() { origin.package = suite.origin.package }
    if origin.file.is_empty() { origin.file = suite.origin.file }
  }

  origin
}

fn Reader.close(edit self) {
  scope = @scopes.pop() else panic("only an open element is closed")
  match scope.kind {
    :test_case => @finish_test(scope)
    :suite => @finish_suite(scope)
    :other => {}
  }

  if edit @scopes.last() is some(parent) { parent.add_child(scope) }
}

fn Reader.finish_test(edit self, test_case: Scope) {
  name = @name_of(test_case.origin, test_case.names)
  if test_case.mark is none and not test_case.unknown_words.is_empty() {
    fail UnknownOutcome { name, words: test_case.unknown_words }
  }

  @add_result(name, test_case.mark else :passed)
}

// A suite fails by itself if it's marked as failed, or declares more failures than it lists.
fn Reader.finish_suite(edit self, suite: Scope) {
  if suite.is_marked_failed() or suite.declared_failures > suite.listed_failures {
    @add_result(@name_of(suite.origin, suite.names + [stray_failure]), :failed)
  }
}

fn Reader.add_result(edit self, name: TestName, outcome: Outcome) {
  @results[name] = worse(@results.get(name) else outcome, outcome)
}

fn Reader.name_of(self, origin: Origin, names: [Text]) -> TestName {
  var parts: List<Str> = [origin.package, origin.relative_file()]
  for scope in @scopes {
    for name in scope.names { parts.push(name) }
  }

  for name in names { parts.push(name) }
  full_name(parts)
}

// An absolute path is left out, since it changes between builds.
fn Origin.relative_file(self) -> Str {
  is_absolute = @file.bytes is ['/' | '\\', ..] | ['a'..='z' | 'A'..='Z', ':', ..]
  if is_absolute { "" } else { @file }
}

fn scope_of(element: Element, parent: Kind?) -> Scope {
  match element.name {
    // This one's name is left out, since it tends to name the run.
    "testsuites" => Scope { kind: :suite, declared_failures: declared_failures(element) }
    "testsuite" => Scope {
      kind: :suite,
      names: [element.attribute("name")],
      declared_failures: declared_failures(element),
    }
    "testcase" => test_scope(element)
    name if parent == :test_case => Scope { kind: :other, mark: mark_of(name, :child) }
    name => Scope { kind: :other, mark: mark_of(name, :elsewhere) }
  }
}

fn test_scope(test_case: Element) -> Scope {
  var scope = Scope {
    kind: :test_case,
    names: [test_case.attribute("classname"), test_case.attribute("name")],
  }

  for attribute in ["status", "result"] {
    word = test_case.attribute(attribute)
    if is_pass_word(word) { continue }
    match mark_of(word, :attribute) {
      some(mark) => scope.add_mark(mark)
      none => scope.unknown_words.push(word)
    }
  }

  scope
}

fn Scope.add_mark(edit self, mark: Outcome) { @mark = worse(@mark else mark, mark) }

fn Scope.is_marked_failed(self) -> Bool { @mark is some(mark) and mark.has_failure }

// How many of the failures that the suites around it declare are explained by this element. Those
// that a suite only declares count, since they've been reported as its own.
fn Scope.explained_failures(self) -> i128 {
  match @kind {
    :suite => max(@listed_failures, @declared_failures)
    :test_case | :other => max(@listed_failures, if @is_marked_failed() { 1 } else { 0 })
  }
}

// A mark passes outward only as far as the nearest test or suite.
fn Scope.add_child(edit self, child: Scope) {
  @listed_failures += child.explained_failures()
  if child.kind == :other and child.mark is some(mark) { @add_mark(mark) }
}

table severity(outcome: Outcome) -> Int {
  :passed  => 0
  :skipped => 1
  :mixed   => 2
  :failed  => 3
}

fn worse(a: Outcome, b: Outcome) -> Outcome {
  // No failure is hidden, and a plain failure never gains a pass.
  claim result.has_failure == (a.has_failure or b.has_failure)
  claim (result == :failed) == (a == :failed or b == :failed)
  claim (result == :passed) == (a == :passed and b == :passed)

  if severity(a) >= severity(b) { a } else { b }
}

fn declared_failures(suite: Element) -> i128 {
  i128(read_count(suite, "failures")) + i128(read_count(suite, "errors"))
}

fn read_count(suite: Element, attribute: Str) -> u64 {
  text = suite.attribute(attribute)
  if text.is_empty() { return 0 }
  text.to_u64() else fail InvalidReport { reason: "a suite's count of {attribute} isn't a number" }
}

// A class that's named after its suite appears once. Control characters and bytes that aren't UTF-8
// are spelled out, so that a name is safe to print, and can be typed.
fn full_name(parts: [Str]) -> TestName {
  var names = parts[..parts.size - 1].filter(part => not part.is_empty())
  names.dedup()
  names.push(parts[parts.size - 1])

  var name = ""
  for char in names.join(" > ").chars {
    if char < ' ' or char.is_unsafe_to_print() {
      name.add("\\u{Int(char).hex(4)}")
    } else {
      name.push_char(char)
    }
  }

  name
}
