import random { Rng }
import ./quotations { Warning }
import ./review { Outcome }

// An outcome has no `==`, because of the workings that it keeps for proofs. This is all the rest.
pub fn results(outcome: Outcome) -> (Text, Text, List<Warning>, Int, Int) {
  Outcome { text, sheet, warnings, changed, uncertain, workings: _ } = outcome
  (text, sheet, warnings, changed, uncertain)
}

pub fn pick<T: Copy>(edit rng: Rng, choices: [T]) -> T { choices[rng.below(choices.size)] }
