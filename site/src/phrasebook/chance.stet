// Random choices among the phrasebook's words and lines.
import random { Rng }

pub fn pick<T: Copy>(edit rng: Rng, choices: [T]) -> T {
  rng.choice(choices) else panic("the phrasebook has an empty list of choices")
}
