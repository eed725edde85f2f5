// For tests of the mistakes that each stage of reading a model refuses.
import ./problem { Problem }

// Returns the mistake that the stage finds, as "LINE:COLUMN: message", or else "accepted".
pub fn refusal<T>(stage: fn(Str) -> T fails Problem, source: Str) -> Text {
  _ = stage(source) catch e { return e.located(source) }
  "accepted"
}
