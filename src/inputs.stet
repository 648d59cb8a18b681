// What she can type from the notebook.
import ./lines { Typed }
import ./spares { TypedSpare }

pub type Input =
  | ordinary(Typed)
  | lost(Typed)  // Outside a restore, "3: lost" is just a miscopied line.
  | spare(TypedSpare)

pub table Unlabelled | advice: Str {
  no_number          | "A line begins with its number, and then a colon or a space."
  bad_label          | "No spare line has that label. One like 2-8/3 covers line 2, and every 3rd to line 8."
}

pub fn parse(text: Str) -> Input {
  if spares.parse(text) is some(typed) { return :spare(typed) }
  if text.cut(':') is (label, some(_)) and label.has('/') { fail Unlabelled.bad_label }
  typed = lines.parse(text) else fail Unlabelled.no_number
  if lines.says_lost(text) { :lost(typed) } else { :ordinary(typed) }
}

pub fn Input.title(self) -> Text {
  match self {
    :ordinary(typed) | :lost(typed) => "Line {typed.number}"
    :spare(typed) => "Spare line {typed.label}"
  }
}
