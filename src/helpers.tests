// Helpers that the tests of several modules share.
import ./mistakes { Refusal }

// Returns each mistake that `parse` refuses the text for, as "line:column message".
pub fn refusal_of<T: Owned>(parse: fn(Str) -> T fails Refusal, text: Str) -> List<Text> {
  _ = parse(text) catch refusal {
    return refusal.mistakes.map(mistake => "{mistake.place} {mistake.message}")
  }

  []
}
