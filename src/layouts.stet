// Fits a reading to a word that has more hyphens than it does. A hyphen can part a run, so that
// whaka+āhua has four runs as "whakaahua" but five as "whaka-ahua". A layout is a Reading that has
// one reading's vowels in the runs of such a word.
import ./document { is_hyphen }
import ./vowels { Length }
import ./words { Reading, in_order }

// What a word has between two hyphens, or between a hyphen and its start or end.
pub data Part {
  bare: Text = "",
  run_count: Size = 0,
  follows_break: Bool = false,  // A break is a soft hyphen, or a hyphen at a line's end.
  shares_run: Bool = false,     // It begins with the vowel that the part before it ends with.
}

pub fn parts_of(bare: Str) -> List<Part> {
  chars = bare.char_list()
  var parts: List<Part> = [Part {}], last_vowel: Char? = none
  for at, char in chars {
    if is_hyphen(char) {
      parts.push(Part { follows_break: char == document.soft_hyphen })
      continue
    }

    // The only spaces in a word are where it's broken over a line's end.
    edit part = parts[parts.size - 1]
    if char.is_space() {
      part.follows_break = true
      continue
    }

    is_run = words.is_run_at(chars, at)
    if part.bare.is_empty() { part.shares_run = is_run and last_vowel == char }

    if is_run { part.run_count += 1 }
    part.bare.push_char(char)
    last_vowel = if is_run { char } else { none }
  }

  parts
}

// If it cuts a long vowel, it has a short one for each half, since those are written alike.
data Draft { runs: List<List<Length>>, cuts_vowel: Bool = false }

spec fn Draft.keeps(self, runs: [List<Length>]) -> Bool {
  @cuts_vowel or in_order(@runs) == in_order(runs)
}

// Returns each way to put a hyphen inside the run at `at`.
fn Draft.parted_at(self, at: Int) -> List<Draft> {
  claim every draft in result { draft.keeps(@runs) and (draft.cuts_vowel or not @cuts_vowel) }

  var drafts = List<Draft>()
  lengths = @runs.get(at) else return drafts
  (earlier, later) = (@runs[..at], @runs[at + 1..])
  for index, length in lengths {
    before = copy lengths[..index]
    if index > 0 {
      drafts.push(Draft { ..self, runs: earlier + [before, copy lengths[index..]] + later })
    }

    if length is :long {
      halves = [before + [Length.short], [Length.short] + lengths[index + 1..]]
      drafts.push(Draft { runs: earlier + halves + later, cuts_vowel: true })
    }
  }

  drafts
}

// Which of a word's hyphens a reading may leave out.
pub type Optional = breaks | any_hyphen

// The parts so far spell the first `size` bytes of the reading's bare word. They may do so with no
// draft, since that doesn't depend on how many vowels a run has.
data Attempt { size: Size, draft: Draft? }

spec fn all_keep(attempts: Set<Attempt>, reading: Reading) -> Bool {
  every attempt in attempts {
    if attempt.draft is some(draft) { draft.keeps(reading.runs) }
  }
}

// Returns none unless the parts spell the reading's bare word.
fn drafts_for(parts: [Part], reading: Reading, optional: Optional) -> List<Draft>? {
  claim if result is some(drafts) {
    every draft in drafts { draft.keeps(reading.runs) }
  }

  var attempts = Set.of([Attempt { size: 0, draft: Draft { runs: reading.runs } }]), runs_done = 0
  for at, part in parts {
    invariant all_keep(attempts, reading)

    var next = Set<Attempt>()
    for attempt in attempts {
      invariant all_keep(next, reading)

      rest = reading.bare.bytes[attempt.size..]
      with_hyphen: Text = if at == 0 { part.bare } else { "-{part.bare}" }
      if rest.starts_with(with_hyphen) {
        next.add(Attempt { ..attempt, size: attempt.size + with_hyphen.size })
      }

      if at == 0 or (optional is :breaks and not part.follows_break) { continue }
      closed_up = if part.shares_run { part.bare[1..] } else { part.bare[..] }
      if not rest.starts_with(closed_up) { continue }

      size = attempt.size + closed_up.size
      next.add(Attempt { size, draft: if part.shares_run { none } else { attempt.draft } })
      if part.shares_run and attempt.draft is some(whole) {
        for draft in whole.parted_at(runs_done - 1) { next.add(Attempt { size, draft }) }
      }
    }

    attempts = next
    runs_done += part.run_count
  }

  attempts.retain(attempt => attempt.size == reading.bare.size)
  if attempts.is_empty() { none } else { attempts.filter_map(attempt => attempt.draft) }
}

pub data Layouts {
  usable: List<Reading>,
  cut: List<Reading> = [],  // These have a long vowel on both sides of a hyphen.
}

// Each usable one is of this bare word, and has just the reading's vowels, in order.
pub spec fn Layouts.are_of(self, reading: Reading, bare: [u8]) -> Bool {
  every layout in @usable {
    layout.bare == bare and in_order(layout.runs) == in_order(reading.runs)
  }
}

// `parts` are those of the bare word. Returns none unless that's the reading's word, whatever the
// lengths of its vowels.
pub fn lay_out(reading: Reading, bare: Str, parts: [Part], optional: Optional) -> Layouts? {
  claim if result is some(found) { found.are_of(reading, bare) }

  var layouts = Layouts { usable: [] }
  for draft in try drafts_for(parts, reading, optional) {
    layout = Reading(bare, draft.runs)
    if draft.cuts_vowel { layouts.cut.push(layout) } else { layouts.usable.push(layout) }
  }

  layouts
}
