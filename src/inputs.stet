// What she can type from the notebook.
import ./lines { LineNumber, Typed }
import ./spares { Label, TypedSpare }
import ./symbols { Symbol }

pub type Input =
  | ordinary(Typed)
  | lost(Typed)  // Outside a restore, "3: lost" is just a miscopied line.
  | spare(TypedSpare)

pub table Unlabelled | advice: Str {
  no_number          | "A line begins with its number, and then a colon or a space."
  bad_label          | "No spare line has that label. One like 2-8/3 covers line 2, and every 3rd to line 8."
}

pub fn parse(text: Str) -> Input {
  if spares.parse(text) is some(typed) { return :spare(typed) }
  if text.cut(':') is (label, some(_)) and label.has('/') { fail Unlabelled.bad_label }
  typed = lines.parse(text) else fail Unlabelled.no_number
  if lines.says_lost(text) { :lost(typed) } else { :ordinary(typed) }
}

pub fn Input.marks(self) -> [Symbol?] {
  match self {
    :ordinary(typed) | :lost(typed) => typed.marks
    :spare(typed) => typed.marks
  }
}

pub fn Input.heading(self) -> Heading {
  match self {
    :ordinary(typed) | :lost(typed) => :number(typed.number)
    :spare(typed) => :label(typed.label)
  }
}

pub fn Input.title(self) -> Text { @heading().title() }

// What a line begins with. An ordinary line has a number, and a spare line has a label.
pub type Heading = number(LineNumber) | label(Label)

pub Heading is Shown {
  fn text(self) -> Text {
    match self {
      :number(number) => "{number}"
      :label(label) => "{label}"
    }
  }
}

pub fn Heading.title(self) -> Text {
  match self {
    :number(number) => "Line {number}"
    :label(label) => "Spare line {label}"
  }
}
