// A mistake in a model, and where it is.
import scan

// `offset` counts bytes from the start of the model's text.
pub data Problem { offset: Size, message: Text }

pub fn problem(offset: Size, message: Str) -> Problem { Problem { offset, message } }

// Returns "LINE:COLUMN: message".
pub fn Problem.located(self, source: Str) -> Text {
  position = scan.position(source, @offset)
  "{position.line}:{position.column}: {@message}"
}
