// Reads a claim that was saved to a file.
import json
import ./roster { are_separate }
import ./sheet { Sheet }
import ./typed { Problem }

pub fn read(text: Str) -> Sheet {
  // What an approved swap moves is proved only of swaps that share no day.
  claim if succeeds { are_separate(result.roster.swaps) }

  json.try_decode<Sheet>(text)
    else fail Problem { message: "That file isn't a claim that this page saved." }
}
