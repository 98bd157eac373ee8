// Each lawyer's notices, which are numbered from 1 and kept until they're acknowledged. They're
// on disk, since nothing limits how many may wait.
import server/store
import ./refusal { Refusal }

// A change holds the rows that it removes in memory, so it only forgets about this many bytes.
const max_batch_size = 4 << 20

data Counter { last: Int }

// `heading` is what follows the number on a notice's first line.
data Notice { heading: Text, body: Text }

pub type Inboxes {
  counters: store.Table<Text, Counter> = store.Table(),
  notices: store.Table<(Text, Int), Notice, store.OnDisk> = store.Table(),  // by lawyer and number
}

pub Inboxes is store.Tables

pub fn Inboxes.new() -> Inboxes { Inboxes {} }

// The number of a lawyer's latest notice, or 0 if they've had none.
pub fn Inboxes.last(self, lawyer: Str) -> Int { @counters.get(lawyer)?.last else 0 }

// A waiting notice's heading and body.
pub spec fn Inboxes.notice(self, lawyer: Str, number: Int) -> (Text, Text)? {
  @notices.row((lawyer, number)).map(it => (it.heading, it.body))
}

// The notice that a lawyer has been given since `before`, if there's just one.
pub spec fn Inboxes.new_notice(self, before: Inboxes, lawyer: Str) -> (Text, Text)? {
  if @last(lawyer) == before.last(lawyer) + 1 { @notice(lawyer, @last(lawyer)) } else { none }
}

pub spec fn Inboxes.is_same_for(self, before: Inboxes, lawyer: Str) -> Bool {
  @last(lawyer) == before.last(lawyer)
    and every number: Int { @notice(lawyer, number) == before.notice(lawyer, number) }
}

// Every notice that was waiting still is.
pub spec fn Inboxes.keeps_all_of(self, before: Inboxes) -> Bool {
  every lawyer: Text {
    every number: Int {
      number > before.last(lawyer) or @notice(lawyer, number) == before.notice(lawyer, number)
    }
  }
}

// This lawyer's notices up to `last` have gone, and all others are as they were.
pub spec fn Inboxes.has_forgotten(self, before: Inboxes, lawyer: Str, last: Int) -> Bool {
  every whose: Text {
    every number: Int {
      if whose == lawyer and number <= last {
        @notice(whose, number) is none
      } else {
        @notice(whose, number) == before.notice(whose, number)
      }
    }
  }
}

// All notices are as they were, apart from this lawyer's up to `last`.
pub spec fn Inboxes.has_only_forgotten(self, before: Inboxes, lawyer: Str, last: Int) -> Bool {
  every whose: Text {
    every number: Int {
      (whose == lawyer and number <= last) or @notice(whose, number) == before.notice(whose, number)
    }
  }
}

pub fn Inboxes.add(edit self, lawyer: Str, take heading: Text, take body: Text) {
  claim @new_notice(old self, lawyer) == (old heading, old body)
  claim every number: Int {
    number == @last(lawyer) or @notice(lawyer, number) == (old self).notice(lawyer, number)
  }

  claim every other: Text { other == lawyer or @is_same_for(old self, other) }

  last = @last(lawyer) + 1
  @counters.put(lawyer, Counter { last })
  @notices.insert((lawyer, last), Notice { heading, body })
}

pub fn Inboxes.has_next(self, lawyer: Str, sent: Int) -> Bool {
  // Notices are acknowledged in order, so if any is waiting, the latest is.
  @last(lawyer) > sent and @notices.has((lawyer, @last(lawyer)))
}

// The first notice that's waiting with a number above `sent`, as its number and its lines.
pub fn Inboxes.next(self, lawyer: Str, sent: Int) -> (Int, Text)? {
  row = try @notices.all().under(lawyer).after((lawyer, sent)).first()
  number = row.key().1
  (number, "NOTICE {number} {row.value().heading}\n{row.value().body}END\n")
}

// Forgets the notices up to this one, or else the oldest of them, and returns whether that was all.
pub fn Inboxes.acknowledge(
  edit self,
  lawyer: Str,
  number: Int,
  batch_size: Int = max_batch_size,
) -> Bool fails Refusal {
  // Nobody loses a notice that they haven't acknowledged.
  claim @has_only_forgotten(old self, lawyer, number)

  claim if succeeds and result { @has_forgotten(old self, lawyer, number) }

  if number > @last(lawyer) { fail Refusal(:missing, "you have no notice {number} yet") }
  last = @end_of_batch(lawyer, number, batch_size)
  for key in @notices.all().under(lawyer).through((lawyer, last)).keys() { @notices.remove(key) }
  last == number
}

fn Inboxes.end_of_batch(self, lawyer: Str, number: Int, batch_size: Int) -> Int {
  claim result <= number

  var size = 0
  for row in @notices.all().under(lawyer).through((lawyer, number)) {
    size += row.read(notice => notice.heading.size + notice.body.size)
    if size >= batch_size { return row.key().1 }
  }

  number
}

// Whether one change has given each lawyer at most one notice, and has rewritten none.
pub fn Inboxes.has_at_most_one_more(self, before: Inboxes) -> Bool {
  @notices.all_changes(before.notices, (key, _, notice) => {
    notice is none or (key.1 == before.last(key.0) + 1 and key.1 == @last(key.0))
  })
}

test "acknowledging leaves later notices, and other people's" {
  var inboxes = Inboxes()
  for lawyer in ["ann", "ann", "ann b"] { inboxes.add(lawyer, "heading", "body\n") }
  expect inboxes.acknowledge("ann", 1)
  expect inboxes.next("ann", 0) == (2, "NOTICE 2 heading\nbody\nEND\n")
  expect inboxes.next("ann", 2) is none
  expect inboxes.next("ann b", 0) is some((1, _))
  expect inboxes.acknowledge("ann", 3) fails Refusal { code: :missing, .. }
}

test "a large ACK forgets the oldest notices first, a batch at a time" {
  var inboxes = Inboxes(), batches = 1
  for _ in 0..6 { inboxes.add("ann", "head", "body\n") }
  (batch_size, expected) = each((1, 5), (9, 5), (10, 3), (45, 1), (99, 1))
  while not inboxes.acknowledge("ann", 5, batch_size) {
    expect inboxes.next("ann", 0)?.0 == 1 + batches * batch_size.ceil_div(9)
    batches += 1
  }

  expect batches == expected and inboxes.next("ann", 0)?.0 == 6
}

test "a second notice in one change breaks the rule" {
  var inboxes = Inboxes()
  inboxes.add("ann", "first", "")
  expect inboxes.has_at_most_one_more(Inboxes())
  inboxes.add("ann", "second", "")
  expect not inboxes.has_at_most_one_more(Inboxes())
}
