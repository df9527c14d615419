// Sets of revisions. Most tests pass on one revision after another, so a set is kept as spans of
// consecutive numbers, and a healthy test takes the same room however long its history is.
import bytes { Bytes }

// Revisions are numbered in the order that they were first recorded.
pub type Revision = Size

data Span { first: Revision, last: Revision } where first <= last

pub type RevisionSet { spans: List<Span> = [] }

pub RevisionSet is Bytes

pub fn RevisionSet.new() -> RevisionSet {
  claim every revision: Revision { not result.has(revision) }

  RevisionSet {}
}

pub fn RevisionSet.has(self, revision: Revision) -> Bool {
  @spans.any(span => span.first <= revision <= span.last)
}

pub fn RevisionSet.is_empty(self) -> Bool {
  claim result == every revision: Revision { not @has(revision) }

  @spans.is_empty()
}

pub fn RevisionSet.add(edit self, revision: Revision) {
  claim every other: Revision { @has(other) == (other == revision or (old self).has(other)) }

  if @has(revision) { return }
  first = @spans.first_where(span => span.last + 1 == revision)?.first else revision
  last = @spans.first_where(span => span.first - 1 == revision)?.last else revision
  @spans.retain(span => span.first < first or span.last > last)
  @spans.push(Span { first, last })
}

test "a set has what was added, in as few spans as possible" (numbers: List<u8>) {
  added = numbers.map(number => Int(number) % 12)
  var set = RevisionSet()
  for revision in added { set.add(revision) }

  for revision in 0..=12 { expect set.has(revision) == added.has(revision) }
  expect set.spans.size == Set.of(added).count(revision => not added.has(revision - 1))
}
