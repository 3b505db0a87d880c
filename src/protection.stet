// Which words stay exactly as written: those of names, web addresses and quotations. Each of the
// three says which tokens it covers.
import ./addresses
import ./document { Document }
import ./gaps
import ./names { Names }
import ./quotations { Quotations }

// Returns, for each token, whether it's protected. `original` and `quoted` are those of the text.
pub fn find_protected(
  text: Str,
  original: Document,
  names: Names,
  quoted: Quotations,
) -> List<Bool> {
  proved require document.have_true_starts(original.tokens)
  claim result.size == original.tokens.size
  claim every at, token in original.tokens {
    if quoted.has_char(token.start) or addresses.touch(text, original.tokens, at) { result[at] }
  }

  claim every at, is_protected in result {
    if names.reach(original, at)
        or (document.are_apart(original.tokens) and names.have_whole_word(original.tokens, at)) {
      is_protected
    }
  }

  either(cover_names_and_addresses(text, original, names), quoted.cover(original.tokens))
}

// A quotation ends at its mark, but these two take in any word that's joined to them.
fn cover_names_and_addresses(text: Str, original: Document, names: Names) -> List<Bool> {
  proved require document.have_true_starts(original.tokens)
  claim result.size == original.tokens.size
  claim every at in 1..result.size {
    if gaps.joins(original.tokens[at].before) { result[at] == result[at - 1] }
  }

  covered = either(names.cover(original), addresses.cover(text, original.tokens))
  spread(covered, original.tokens.map(token => gaps.joins(token.before)))
}

fn either(first: [Bool], second: [Bool]) -> List<Bool> {
  require first.size == second.size

  List.filled_by(first.size, at => first[at] or second[at])
}

// Covers each token that's joined to a covered one.
fn spread(take covered: List<Bool>, is_joined: [Bool]) -> List<Bool> {
  require covered.size == is_joined.size
  claim result.size == covered.size
  claim every at, was_covered in covered {
    if was_covered { result[at] }
  }

  claim every at in 1..result.size {
    if is_joined[at] { result[at] == result[at - 1] }
  }

  for at in 1..covered.size {
    if is_joined[at] and covered[at - 1] { covered[at] = true }
  }

  for at in reverse 1..covered.size {
    if is_joined[at] and covered[at] { covered[at - 1] = true }
  }

  covered
}
