// Where a plane's sites and margins are.
part of planes

pub spec fn word_count(edge: Edge) -> Int {
  opaque
  edge * stride(edge) + 2 * lanes
}

// Where a line's first site is. The line's number wraps.
pub spec fn first_word(edge: Edge, line: Int) -> Int {
  opaque

  claim lanes <= result <= word_count(edge) - edge - lanes

  wrapped(line, edge) * stride(edge) + lanes
}

pub spec fn word_at(words: [u64], at: Int) -> u64 { words.get(at) else 0 }

// The word that holds a site. Both numbers wrap.
pub spec fn site_word(words: [u64], edge: Edge, line: Int, at: Int) -> u64 {
  word_at(words, first_word(edge, line) + wrapped(at, edge))
}

spec fn has_margins(words: [u64], start: Int, edge: Edge) -> Bool {
  word_at(words, start + edge) == word_at(words, start)
    and word_at(words, start - 1) == word_at(words, start + edge - 1)
    and word_at(words, start - 2) == word_at(words, start + edge - 2)
}

// Whether every line's margins are true copies.
pub spec fn is_laid_out(words: [u64], edge: Edge) -> Bool {
  opaque

  claim if result { words.size == word_count(edge) }

  words.size == word_count(edge)
    and every line in 0..edge { has_margins(words, first_word(edge, line), edge) }
}

// No two lines overlap, even with their margins or in a vector.
proof fn lines_are_apart(edge: Edge, a: Int, b: Int) {
  claim if wrapped(a, edge) == wrapped(b, edge) {
    first_word(edge, a) == first_word(edge, b)
  } else {
    (first_word(edge, a) - first_word(edge, b)).abs() >= max(edge + 3, lanes)
  }
}

// A line can be read from a shifted start.
pub proof fn margins_wrap(words: [u64], edge: Edge, line: Int, at: Int) {
  require is_laid_out(words, edge), -2 <= at <= edge
  claim word_at(words, first_word(edge, line) + at) == site_word(words, edge, line, at)

  lines_are_apart(edge, line, wrapped(line, edge))
}

spec fn is_in_line(at: Int, edge: Edge, line: Int) -> Bool {
  first_word(edge, line) - 2 <= at <= first_word(edge, line) + edge
}

// Whether only two lines differ, which may be the same one.
spec fn differs_only_in(before: [u64], after: [u64], edge: Edge, a: Int, b: Int) -> Bool {
  after.size == before.size and every at in 0..before.size {
    is_in_line(at, edge, a) or is_in_line(at, edge, b) or after[at] == before[at]
  }
}

proof fn starts_blank(words: [u64], edge: Edge) {
  require words.size == edge * stride(edge) + 2 * lanes,
    every at in 0..words.size { words[at] == 0 }
  claim is_laid_out(words, edge)
}

proof fn stays_laid_out(before: [u64], after: [u64], edge: Edge, a: Int, b: Int) {
  require is_laid_out(before, edge), differs_only_in(before, after, edge, a, b)
  require has_margins(after, first_word(edge, a), edge),
    has_margins(after, first_word(edge, b), edge)
  claim is_laid_out(after, edge)

  prove every line in 0..edge { has_margins(after, first_word(edge, line), edge) } by {
    lines_are_apart(edge, line, a)
    lines_are_apart(edge, line, b)
  }
}

// Whether `after` is `before`, with one line's margins copied afresh.
spec fn is_refreshed(before: [u64], after: [u64], start: Int, edge: Edge) -> Bool {
  after.size == before.size and has_margins(after, start, edge) and every at in 0..before.size {
    at == start + edge or at == start - 1 or at == start - 2 or after[at] == before[at]
  }
}

pub spec fn Plane.sites(self, line: Int) -> [u64] {
  claim if @has_sites() {
    result.size == @edge and every at in 0..@edge { result[at] == @word(line, at) }
  }

  if @has_sites() {
    @words[first_word(@edge, line)..first_word(@edge, line) + @edge]
  } else {
    []
  }
}

pub spec fn Plane.differs_only_in(self, after: Plane, line: Int) -> Bool {
  after.edge == @edge and differs_only_in(@words, after.words, @edge, line, line)
}
