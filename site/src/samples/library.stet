// All of the designer's samples. This is what the browser keeps.
import json { Json }
import ./sample { Sample }
import ./starters

pub data Library { samples: List<Sample>, open: Size } where open < samples.size
pub Library is Json

pub fn Library.new() -> Library { Library { samples: starters.samples(), open: 0 } }

pub fn Library.sample(self) -> read Sample { @samples[@open] }
