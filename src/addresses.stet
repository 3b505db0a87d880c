// Web addresses, which a citation needs letter for letter.
import ./document { Token }

spec fn has_at(chars: [Char], at: Int, prefix: Str) -> Bool {
  every index, c in prefix.chars.remaining() { chars.get(at + index)?.lower_ascii() == c }
}

// An address runs from one of these beginnings, in either case, to the next space or line's end.
spec fn is_in_address(chars: [Char], at: Int) -> Bool {
  at < chars.size and any start in 0..=at {
    (has_at(chars, start, "http://")
        or has_at(chars, start, "https://")
        or has_at(chars, start, "www."))
      and every between in start..=at { not chars[between].is_space() }
  }
}

// The word at `at` is wholly or partly in an address.
pub spec fn touch(text: Str, tokens: [Token], at: Int) -> Bool {
  0 <= at < tokens.size and any offset in 0..tokens[at].word.written.chars.remaining().size {
    is_in_address(text.chars.remaining(), document.position_of(tokens, at) + offset)
  }
}

fn begins_with(chars: [Char], at: Size, prefix: Str) -> Bool {
  every index, byte in prefix.bytes { chars.get(at + index)?.lower_ascii() == Char(byte) }
}

// Returns, for each character, whether it's in an address.
fn find(chars: [Char]) -> List<Bool> {
  claim result.size == chars.size
  claim every at, is_inside in result { is_inside == is_in_address(chars, at) }

  var found = List<Bool>(), is_inside = false
  for at, c in chars {
    invariant found.size == at and is_inside == is_in_address(chars, at - 1)

    if c.is_space() {
      is_inside = false
    } else if not is_inside {
      is_inside = begins_with(chars, at, "http://")
        or begins_with(chars, at, "https://")
        or begins_with(chars, at, "www.")
    }

    found.push(is_inside)
  }

  found
}

// Returns, for each of the text's tokens, whether it has part of an address in it.
pub fn cover(text: Str, tokens: [Token]) -> List<Bool> {
  proved require document.have_true_starts(tokens)
  claim result.size == tokens.size
  claim every at, is_covered in result {
    if touch(text, tokens, at) { is_covered }
  }

  inside = find(text.char_list())
  tokens.map(token => inside[token.start..token.start + token.word.written.char_count()].has(true))
}
