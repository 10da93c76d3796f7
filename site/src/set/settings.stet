// What she chooses for the set as a whole.
import json { Json }
import ../ink/hairlines { LetterSize }

// The most bytes that the set's file may have.
pub type Budget = Int where 1 <= it <= 9_999_999

pub data Settings { letter_size: LetterSize = 10, budget: Budget? = none }
pub Settings is Json
