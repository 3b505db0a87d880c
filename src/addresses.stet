// Web addresses, which a citation needs letter for letter.
import ./document { Token }

spec fn has_at(chars: [Char], at: Int, prefix: Str) -> Bool {
  every index, c in prefix.chars.remaining() { chars.get(at + index)?.lower_ascii() == c }
}

// An address runs from one of these beginnings, in either case, to the next space or line's end.
spec fn is_in_address(chars: [Char], at: Int) -> Bool {
  at < chars.size and any start in 0..=at {
    (has_at(chars, start, "http://")
        or has_at(chars, start, "https://")
        or has_at(chars, start, "www."))
      and every between in start..=at { not chars[between].is_space() }
  }
}

// The word at `at` is wholly or partly in an address.
pub spec fn touch(text: Str, tokens: [Token], at: Int) -> Bool {
  0 <= at < tokens.size and any offset in 0..tokens[at].word.written.chars.remaining().size {
    is_in_address(text.chars.remaining(), document.position_of(tokens, at) + offset)
  }
}
