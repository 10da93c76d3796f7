// A pen sample is a few strokes that are exported together.
import json { Json }
import ../ink/hairlines { LetterSize }
import ../ink/ink { Fit }
import ../pen/stroke { Stroke }

pub data Sample {
  name: Text,
  strokes: List<Stroke> = [],
  fit: Fit = Fit {},
  letter_size: LetterSize = 10,
  is_ticked: Bool = true,  // Whether it goes in the set.
  label: Text = "",        // What a screen reader says for it, as she typed it.
}

pub Sample is Json

// All of a sample that its ink depends on.
pub data Drawing { strokes: List<Stroke>, fit: Fit }

pub fn Sample.drawing(self) -> Drawing {
  claim result.strokes == @strokes and result.fit == @fit

  Drawing { strokes: @strokes, fit: @fit }
}

// The name that cards, rows, ids and file names go by.
pub fn Sample.shown_name(self) -> Text {
  if @name.is_blank() { "untitled" } else { @name.trim() }
}

// That name, without the characters that a file system would refuse.
pub fn Sample.file_name(self) -> Text {
  var name = ""
  for letter in @shown_name().chars {
    is_reserved = letter is ' ' | '/' | '\\' | ':' | '*' | '?' | '"' | '<' | '>' | '|' | '.'
    name.push_char(if is_reserved { '-' } else { letter })
  }

  "{name}.svg"
}

expect Sample { name: " größe 1/2 " }.file_name() == "größe-1-2.svg"
expect Sample { name: " " }.file_name() == "untitled.svg"
