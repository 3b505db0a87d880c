// Separates letters from their marks. marks.py answers the port, with Python's unicodedata.

pub data Letter {
  written: Text,  // The letter and its marks, exactly as the word has them.
  base: Text,     // The letter alone, in lower case.
  marks: Text,    // Its combining marks, in Unicode's canonical order.
  is_capital: Bool,
}

pub port Marks {
  separate(word: Str) readonly -> List<Letter>
}

pub spec fn text_of(letters: [Letter]) -> [u8] { letters.flat_map(letter => letter.written.bytes) }

proof fn joins_to_text(letters: [Letter]) {
  claim letters.map(letter => letter.written).join("") == text_of(letters)

  if letters.size > 0 { joins_to_text(letters[..letters.size - 1]) }
}

// Nothing is proved about the Python, so this checks that it has neither lost nor added anything.
pub fn letters_of(word: Str) -> List<Letter> {
  claim text_of(result) == word

  letters = Marks.separate(word)
  proof joins_to_text(letters)
  if letters.map(letter => letter.written).join("") != word {
    panic("marks.py returned letters that don't make up the word")
  }

  letters
}
