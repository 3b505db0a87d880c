// Why the search misses no name: for each beginning of a name that the latest characters print, it
// has an attempt at that beginning's node.
part of names

spec fn is_trie(nodes: [Node], edges: Edges) -> Bool {
  nodes.size > 0
    and nodes[root].last is none
    and not nodes[root].has_capital
    and every (from, step), to in edges {
      from < nodes.size
        and root < to < nodes.size
        and nodes[to].last == last_letter([step])
        and nodes[to].has_capital == (nodes[from].has_capital or step is :capital(_))
    }
}

spec fn is_path(edges: Edges, steps: [Step], path: [Size]) -> Bool {
  path.size == steps.size + 1
    and path[0] == root
    and every at, step in steps { edges.get((path[at], step)) == path[at + 1] }
}

spec fn leads_to_name(nodes: [Node], edges: Edges, name: Name) -> Bool {
  is_path(edges, steps_of(name.words), name.path)
    and nodes.get(name.path[name.path.size - 1]) is some(node)
    and node.is_name
}

proof fn along_path(names: Names, steps: [Step], path: [Size], count: Int) {
  require is_path(names.edges, steps, path), 0 <= count <= steps.size
  claim path[count] < names.nodes.size and (count == 0 or path[count] != root)
  claim names.nodes[path[count]].last == last_letter(steps[..count])
  claim if names.nodes[path[count]].has_capital { has_capital_step(steps) }

  if count > 0 { along_path(names, steps, path, count - 1) }
}

spec fn holds(attempts: Attempts, attempt: Attempt, start: Int) -> Bool {
  attempts.get(attempt) is some(earliest) and earliest <= start
}

spec fn holds_all(attempts: Attempts, earlier: Attempts) -> Bool {
  every attempt, start in earlier { holds(attempts, attempt, start) }
}

spec fn holds_node(attempts: Attempts, node: Size, needs_capital: Bool, start: Int) -> Bool {
  holds(attempts, Attempt { node, kept_capital: true }, start)
    or (not needs_capital and holds(attempts, Attempt { node, kept_capital: false }, start))
}

spec fn covers(covered: [Bool], start: Int, end: Int) -> Bool {
  every at, is_covered in covered {
    if start <= at < end { is_covered }
  }
}

spec fn covers_all(covered: [Bool], earlier: [Bool]) -> Bool {
  covered.size == earlier.size and every at, was_covered in earlier {
    if was_covered { covered[at] }
  }
}

spec fn has_taken(
  names: Names,
  attempt: Attempt,
  start: Int,
  step: Step,
  symbol: Symbol,
  next: Attempts,
  covered: [Bool],
) -> Bool {
  node = names.edges.get((attempt.node, step)) else return true
  if not can_take(names.nodes[attempt.node].last, step, symbol) { return true }
  completes = step is :word_end
    and names.nodes[node].is_name
    and (attempt.kept_capital or not names.nodes[node].has_capital)
  holds(
    next,
    Attempt { node, kept_capital: attempt.kept_capital or keeps_capital(step, symbol) },
    start,
  ) and (not completes or covers(covered, start, symbol.end))
}

spec fn has_advanced(
  names: Names,
  attempt: Attempt,
  start: Int,
  symbol: Symbol,
  next: Attempts,
  covered: [Bool],
) -> Bool {
  // A loose mark before a vowel only adds attempts, and nothing is claimed of those.
  if attempt.needs_vowel { return true }

  c = usual_form(symbol.letter.char)
  skips = attempt.node != root
    and names.nodes.get(attempt.node) is some(node)
    and can_skip(node.last, symbol)
  (not skips or holds(next, attempt, start))
    and has_taken(names, attempt, start, :plain(c), symbol, next, covered)
    and has_taken(names, attempt, start, :capital(c), symbol, next, covered)
    and has_taken(names, attempt, start, :word_end, symbol, next, covered)
}

// If the symbols from `from` on print the name's first `count` steps, there's an attempt for that.
spec fn Search.follows(self, name: Name, count: Int, from: Int, needs_capital: Bool) -> Bool {
  opaque

  steps = steps_of(name.words)
  if 0 <= count <= steps.size
      and count < name.path.size
      and 0 <= from < @seen.size
      and may_begin_at(@seen, from)
      and is_printing(steps[..count], @seen[from..], needs_capital) {
    holds_node(@attempts, name.path[count], needs_capital, @seen[from].first)
  } else {
    true
  }
}

spec fn Search.has_found(self, name: Name, from: Int, to: Int) -> Bool {
  not is_printed_at(steps_of(name.words), @seen, from, to)
    or covers(@covered, @seen[from].first, @seen[to].end)
}

spec fn Search.tracks(self, name: Name, from: Int) -> Bool {
  (every count in 0..name.path.size {
    @follows(name, count, from, false) and @follows(name, count, from, true)
  }) and every to in from..@seen.size { @has_found(name, from, to) }
}

spec fn Search.misses_nothing(self, names: Names) -> Bool {
  opaque

  @may_begin == may_begin_at(@seen, @seen.size) and every name in names.listed {
    every from in 0..@seen.size { @tracks(name, from) }
  }
}

// `begun` is the earlier attempts, and a new one if a name may begin here.
spec fn has_read(
  names: Names,
  earlier: Search,
  begun: Attempts,
  symbol: Symbol,
  later: Search,
) -> Bool {
  earlier.misses_nothing(names)
    and later.seen == earlier.seen + [symbol]
    and later.may_begin == (symbol.role is not :nothing)
    and covers_all(later.covered, earlier.covered)
    and holds_all(begun, earlier.attempts)
    and (not earlier.may_begin
      or holds(begun, Attempt { node: root, kept_capital: false }, symbol.first))
    and every attempt, start in begun {
      has_advanced(names, attempt, start, symbol, later.attempts, later.covered)
    }
}

proof fn was_begun(
  names: Names,
  earlier: Search,
  begun: Attempts,
  symbol: Symbol,
  later: Search,
  name: Name,
  count: Int,
  from: Int,
  needs_capital: Bool,
) {
  require has_read(names, earlier, begun, symbol, later), names.listed.has(name)
  require 0 <= count <= steps_of(name.words).size,
    0 <= from <= earlier.seen.size,
    may_begin_at(later.seen, from)
  require is_printing(steps_of(name.words)[..count], earlier.seen[from..], needs_capital)
  claim holds_node(begun, name.path[count], needs_capital, later.seen[from].first)

  if from < earlier.seen.size { prove earlier.tracks(name, from) }
}

proof fn still_follows(
  names: Names,
  earlier: Search,
  begun: Attempts,
  symbol: Symbol,
  later: Search,
  name: Name,
  count: Int,
  from: Int,
  needs_capital: Bool,
) {
  require has_read(names, earlier, begun, symbol, later), names.listed.has(name)
  require 0 <= count <= steps_of(name.words).size, 0 <= from <= earlier.seen.size
  claim later.follows(name, count, from, needs_capital)

  steps = steps_of(name.words)
  prove later.seen[from..] == earlier.seen[from..] + [symbol]
  if may_begin_at(later.seen, from)
      and is_printing(steps[..count], later.seen[from..], needs_capital) {
    along_path(names, steps, name.path, count)
    if can_skip(last_letter(steps[..count]), symbol)
        and is_printing(steps[..count], earlier.seen[from..], needs_capital) {
      was_begun(names, earlier, begun, symbol, later, name, count, from, needs_capital)
      prove holds_node(later.attempts, name.path[count], needs_capital, later.seen[from].first)
    } else {
      step = steps[count - 1]
      along_path(names, steps, name.path, count - 1)
      prove can_take(last_letter(steps[..count - 1]), step, symbol)
      was_begun(
        names,
        earlier,
        begun,
        symbol,
        later,
        name,
        count - 1,
        from,
        needs_capital and not keeps_capital(step, symbol),
      )
      prove names.edges.get((name.path[count - 1], step)) == name.path[count]
      prove holds_node(later.attempts, name.path[count], needs_capital, later.seen[from].first)
    }
  }
}

proof fn still_finds(
  names: Names,
  earlier: Search,
  begun: Attempts,
  symbol: Symbol,
  later: Search,
  name: Name,
  from: Int,
  to: Int,
) {
  require has_read(names, earlier, begun, symbol, later), names.listed.has(name)
  claim later.has_found(name, from, to)

  steps = steps_of(name.words)
  if is_printed_at(steps, later.seen, from, to) {
    if to < earlier.seen.size {
      prove earlier.tracks(name, from)
    } else {
      last = steps.size - 1
      along_path(names, steps, name.path, last)
      was_begun(names, earlier, begun, symbol, later, name, last, from, has_capital_step(steps))
      prove names.edges.get((name.path[last], :word_end)) == name.path[steps.size]
      prove names.nodes[name.path[steps.size]].is_name
    }
  }
}

proof fn one_more_symbol(
  names: Names,
  earlier: Search,
  begun: Attempts,
  symbol: Symbol,
  later: Search,
) {
  require has_read(names, earlier, begun, symbol, later)
  claim later.misses_nothing(names)

  prove every name in names.listed {
    every from in 0..later.seen.size { later.tracks(name, from) }
  } by {
    prove every count in 0..name.path.size {
      later.follows(name, count, from, false) and later.follows(name, count, from, true)
    } by {
      still_follows(names, earlier, begun, symbol, later, name, count, from, false)
      still_follows(names, earlier, begun, symbol, later, name, count, from, true)
    }

    prove every to in from..later.seen.size { later.has_found(name, from, to) } by {
      still_finds(names, earlier, begun, symbol, later, name, from, to)
    }
  }
}
