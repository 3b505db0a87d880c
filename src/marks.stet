// Separates letters from their marks. marks.py answers the port, with Python's unicodedata.

pub data Letter {
  written: Text,  // The letter and its marks, exactly as the word has them.
  base: Text,     // The letter alone, in lower case.
  marks: Text,    // Its combining marks, in Unicode's canonical order.
  is_capital: Bool,
}

pub port Marks {
  separate(word: Str) readonly -> List<Letter>
}

// Nothing is proved about the Python, so this checks that it has neither lost nor added anything.
pub fn letters_of(word: Str) -> List<Letter> {
  letters = Marks.separate(word)
  if letters.map(letter => letter.written).join("") != word {
    panic("marks.py returned letters that don't make up the word")
  }

  letters
}
