// Finds words that a printer or an editor may have split into several tokens, as in ta-[nga]ta.
import ./document { Document, Token }
import ./gaps { may_split }

spec fn is_split_before(tokens: [Token], at: Int) -> Bool {
  0 < at < tokens.size and may_split(tokens[at].before)
}

// Only the gaps between words say which are pieces.
pub spec fn are_pieces_of(pieces: [Bool], tokens: [Token]) -> Bool {
  pieces.size == tokens.size and every at, is_piece in pieces {
    is_piece == (is_split_before(tokens, at) or is_split_before(tokens, at + 1))
  }
}

// The gap before the word at `at`, or after the last word, has a space or the text's start or end,
// and no hyphen or ¬. This calls nothing in gaps.stet, so it doesn't share a mistake in that.
spec fn is_plain_gap(text: Document, at: Int) -> Bool {
  gap = (text.tokens.get(at)?.before else text.ending).chars.remaining()
  (at == 0 or at == text.tokens.size or any c in gap { c.is_space() })
    and every c in gap { c is not '-' | '\u{2010}' | '\u{2011}' | '\u{ad}' | '¬' }
}

pub spec fn stands_apart(text: Document, at: Int) -> Bool {
  is_plain_gap(text, at) and is_plain_gap(text, at + 1)
}

// Returns, for each token, whether it may be only a piece of a word.
pub fn find_pieces(text: Document) -> List<Bool> {
  claim are_pieces_of(result, text.tokens)
  claim every at, is_piece in result {
    if stands_apart(text, at) { not is_piece }
  }

  var is_piece = List.filled(text.tokens.size, false)
  for at in 1..text.tokens.size {
    if may_split(text.tokens[at].before) {
      is_piece[at - 1] = true
      is_piece[at] = true
    }
  }

  is_piece
}
