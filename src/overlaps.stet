// Decides between matches of defined terms that overlap.

// A match of a term, from the token `start` up to `end`. Its `length` is in characters.
pub data Match { term: Size, start: Size, end: Size, length: Size } where start < end

spec fn overlap(a: Match, b: Match) -> Bool { a.start < b.end and b.start < a.end }

// Keeps the longest matches. Of two that are as long, it keeps the one that comes first in `found`.
pub fn keep_longest(found: [Match], token_count: Size) -> List<Match> {
  require every it in found { it.end <= token_count }

  claim every kept in result { found.has(kept) }

  // No word counts toward two terms.
  claim every i in 0..result.size {
    every j in 0..i { not overlap(result[i], result[j]) }
  }

  // A match is only passed over for one that overlaps it and is at least as long.
  claim every it in found {
    any kept in result { overlap(kept, it) and kept.length >= it.length }
  }

  longest_first = found.sorted_by(it => -it.length)
  var kept = List<Match>(), is_taken = List.filled(token_count, false)
  for done, next in longest_first {
    invariant every it in kept { longest_first[..done].has(it) }
    invariant every it in kept {
      every at in it.start..it.end { is_taken[at] }
    }

    invariant every at in 0..token_count {
      if is_taken[at] {
        any it in kept { it.start <= at < it.end }
      }
    }

    invariant every i in 0..kept.size {
      every j in 0..i { not overlap(kept[i], kept[j]) }
    }

    invariant every it in longest_first[..done] {
      any winner in kept { overlap(winner, it) and winner.length >= it.length }
    }

    if try_to_take(edit is_taken, next) { kept.push(next) }
  }

  kept
}

// Marks a match's tokens as taken, unless one of them already is.
fn try_to_take(edit is_taken: List<Bool>, it: Match) -> Bool {
  require it.end <= is_taken.size

  claim is_taken.size == old is_taken.size
  claim result == every at in it.start..it.end { not (old is_taken)[at] }
  claim every at in 0..is_taken.size {
    is_taken[at] == ((old is_taken)[at] or (result and it.start <= at < it.end))
  }

  for at in it.start..it.end {
    if is_taken[at] { return false }
  }

  for at in it.start..it.end { is_taken[at] = true }
  true
}
