// What she chooses for the set as a whole.
import json { Json }
import ../ink/hairlines { LetterSize }
import ../limits { Limits }

// The most bytes that the set's file may have.
pub type Budget = Int where budget_limits.least <= it <= budget_limits.most
pub const budget_limits = Limits { least: 1, most: 9_999_999 }

pub data Settings { letter_size: LetterSize = 10, budget: Budget? = none }
pub Settings is Json

// These two give none for an entry that's refused.
pub fn read_letter_size(typed: Str) -> LetterSize? { LetterSize.of(try whole_number(typed)) }
pub fn read_budget(typed: Str) -> Budget? { Budget.of(try whole_number(typed)) }

// Commas may set off the thousands, as they do on the page. "2,5" could be meant as a fraction.
fn whole_number(typed: Str) -> Int? {
  text = typed.trim()
  number = try text.replace(",", "").bytes.parse_digits(10)
  if text.has(',') and text != number.with_commas() { none } else { number }
}

test read_letter_size {
  "6"   => 6
  " 24" => 24
  "5"   => none
  "25"  => none
  "7.5" => none
  ""    => none
}

test read_budget {
  "1"                    => 1
  "4,639"                => 4639
  "9999999"              => 9_999_999
  "9,999,999"            => 9_999_999
  "0"                    => none
  "-1"                   => none
  "2.5"                  => none
  "2,5"                  => none
  "0,500"                => none
  "1e3"                  => none
  "12 kB"                => none
  "10000000"             => none
  "99999999999999999999" => none
}
