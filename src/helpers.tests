import random { Rng }
import ./quotations { Warning }
import ./review { Outcome }

// An outcome has no `==`, because of the workings that it keeps for proofs. This is all the rest.
pub fn results(outcome: Outcome) -> (Text, Text, List<Warning>, Int, Int) {
  Outcome { text, sheet, warnings, changed, uncertain, workings: _ } = outcome
  (text, sheet, warnings, changed, uncertain)
}

// The text, how many words were changed, and how many were left for a speaker.
pub fn summary(outcome: Outcome) -> (Text, Int, Int) {
  (outcome.text, outcome.changed, outcome.uncertain)
}

pub fn headings(outcome: Outcome) -> List<Text> {
  outcome.sheet.lines().filter_map(line => line.strip_prefix("== ")).map(line => "{line}")
}

pub fn pick<T: Copy>(edit rng: Rng, choices: [T]) -> T { choices[rng.below(choices.size)] }
