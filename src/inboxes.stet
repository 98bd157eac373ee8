// Each lawyer's notices, which are numbered from 1 and kept until they're acknowledged.
import server/store
import ./refusal { Refusal }

data Counter { last: Int }

// `heading` is what follows the number on a notice's first line.
data Notice { heading: Text, body: Text }

pub type Inboxes {
  counters: store.Table<Text, Counter> = store.Table(),
  notices: store.Table<(Text, Int), Notice> = store.Table(),  // by lawyer and number
}

pub Inboxes is store.Tables

pub fn Inboxes.new() -> Inboxes { Inboxes {} }

// The number of a lawyer's latest notice, or 0 if they've had none.
pub fn Inboxes.last(self, lawyer: Str) -> Int { @counters.get(lawyer)?.last else 0 }

// A waiting notice's heading and body.
pub spec fn Inboxes.notice(self, lawyer: Str, number: Int) -> (Text, Text)? {
  @notices.row((lawyer, number)).map(it => (it.heading, it.body))
}

// The notice that a lawyer has been given since `before`, if there's just one.
pub spec fn Inboxes.new_notice(self, before: Inboxes, lawyer: Str) -> (Text, Text)? {
  if @last(lawyer) == before.last(lawyer) + 1 { @notice(lawyer, @last(lawyer)) } else { none }
}

pub spec fn Inboxes.is_same_for(self, before: Inboxes, lawyer: Str) -> Bool {
  @last(lawyer) == before.last(lawyer)
    and every number: Int { @notice(lawyer, number) == before.notice(lawyer, number) }
}

// Every notice that was waiting still is.
pub spec fn Inboxes.keeps_all_of(self, before: Inboxes) -> Bool {
  every lawyer: Text {
    every number: Int {
      number > before.last(lawyer) or @notice(lawyer, number) == before.notice(lawyer, number)
    }
  }
}

// This lawyer's notices up to `last` have gone, and all others are as they were.
pub spec fn Inboxes.has_forgotten(self, before: Inboxes, lawyer: Str, last: Int) -> Bool {
  every whose: Text {
    every number: Int {
      if whose == lawyer and number <= last {
        @notice(whose, number) is none
      } else {
        @notice(whose, number) == before.notice(whose, number)
      }
    }
  }
}

pub fn Inboxes.add(edit self, lawyer: Str, take heading: Text, take body: Text) {
  claim @new_notice(old self, lawyer) == (old heading, old body)
  claim every number: Int {
    number == @last(lawyer) or @notice(lawyer, number) == (old self).notice(lawyer, number)
  }

  claim every other: Text { other == lawyer or @is_same_for(old self, other) }

  last = @last(lawyer) + 1
  @counters.put(lawyer, Counter { last })
  @notices.insert((lawyer, last), Notice { heading, body })
}

pub fn Inboxes.has_next(self, lawyer: Str, sent: Int) -> Bool {
  // Notices are acknowledged in order, so if any is waiting, the latest is.
  @last(lawyer) > sent and @notices.has((lawyer, @last(lawyer)))
}

// The first notice that's waiting with a number above `sent`, as its number and its lines.
pub fn Inboxes.next(self, lawyer: Str, sent: Int) -> (Int, Text)? {
  row = try @notices.all().under(lawyer).after((lawyer, sent)).first()
  number = row.key().1
  (number, "NOTICE {number} {row.value().heading}\n{row.value().body}END\n")
}

// Forgets the notices up to this one.
pub fn Inboxes.acknowledge(edit self, lawyer: Str, number: Int) fails Refusal {
  // Nobody loses a notice that they haven't acknowledged.
  claim every whose: Text {
    every other: Int {
      (whose == lawyer and other <= number)
        or @notice(whose, other) == (old self).notice(whose, other)
    }
  }

  claim if succeeds { @has_forgotten(old self, lawyer, number) }

  if number > @last(lawyer) { fail Refusal(:missing, "you have no notice {number} yet") }
  for key in @notices.all().under(lawyer).through((lawyer, number)).keys() { @notices.remove(key) }
}

// Whether one change has given each lawyer at most one notice, and has rewritten none.
pub fn Inboxes.has_at_most_one_more(self, before: Inboxes) -> Bool {
  @notices.all_changes(before.notices, (key, _, notice) => {
    notice is none or (key.1 == before.last(key.0) + 1 and key.1 == @last(key.0))
  })
}

test "acknowledging leaves later notices, and other people's" {
  var inboxes = Inboxes()
  for lawyer in ["ann", "ann", "ann b"] { inboxes.add(lawyer, "heading", "body\n") }
  inboxes.acknowledge("ann", 1)
  expect inboxes.next("ann", 0) == (2, "NOTICE 2 heading\nbody\nEND\n")
  expect inboxes.next("ann", 2) is none
  expect inboxes.next("ann b", 0) is some((1, _))
  expect inboxes.acknowledge("ann", 3) fails Refusal { code: :missing, .. }
}

test "a second notice in one change breaks the rule" {
  var inboxes = Inboxes()
  inboxes.add("ann", "first", "")
  expect inboxes.has_at_most_one_more(Inboxes())
  inboxes.add("ann", "second", "")
  expect not inboxes.has_at_most_one_more(Inboxes())
}
