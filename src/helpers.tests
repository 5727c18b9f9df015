// Helpers that the tests of several modules share.
import ./mistakes { Refusal }

// Returns each mistake that `attempt` is refused for, as "line:column message".
pub fn mistakes_of(attempt: fn() fails Refusal) -> List<Text> {
  attempt() catch refusal {
    return refusal.mistakes.map(mistake => "{mistake.place} {mistake.message}")
  }

  []
}
