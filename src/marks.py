"""The Python side of marks.stet."""
import functools
import unicodedata

from stet import Letter


def is_mark(char: str) -> bool:
    return unicodedata.category(char).startswith("M")


@functools.cache
def take_apart(written: str) -> Letter:
    parts = unicodedata.normalize("NFD", written)
    base = "".join(char for char in parts if not is_mark(char))
    marks = "".join(char for char in parts if is_mark(char))
    return Letter(written, base.lower(), marks, base.isupper())


def separate(word: str) -> list[Letter]:
    starts = [at for at, char in enumerate(word) if at == 0 or not is_mark(char)]
    return [take_apart(word[start:end]) for start, end in zip(starts, [*starts[1:], len(word)])]
