// All of the designer's samples. This is what the browser keeps.
import json { Json }
import ./sample { Sample }
import ./starters

pub data Library { samples: List<Sample>, open: Size } where open < samples.size
pub Library is Json

pub fn Library.new() -> Library { Library { samples: starters.samples(), open: 0 } }

fn Library.blank() -> Library { Library { samples: [Sample { name: "sample" }], open: 0 } }

pub fn Library.sample(self) -> read Sample { @samples[@open] }

// Adds a sample after the open one, and opens it.
pub fn Library.added(self, sample: Sample) -> Library {
  claim result.samples[result.open] == sample and result.samples.without(result.open) == @samples

  Library { samples: @samples[..=@open] + [sample] + @samples[@open + 1..], open: @open + 1 }
}

// Removes the open sample. There's always one to work on, so the last is replaced by a blank one.
pub fn Library.removed(self) -> Library {
  claim if @samples.size > 1 { result.samples == @samples.without(@open) }

  if @samples.size == 1 { return Library.blank() }

  Library {
    samples: @samples[..@open] + @samples[@open + 1..],
    open: min(@open, @samples.size - 2),
  }
}

// Whether the sample that was open is still open, and unchanged. An exact copy can't stand in for
// it.
pub fn Library.is_still_on(self, earlier: Library) -> Bool {
  named = earlier.sample()
  @sample() == named
    and @samples.count(it => it == named) >= earlier.samples.count(it => it == named)
}

// Takes the samples that another tab has saved.
pub fn Library.following(self, samples: [Sample]) -> Library {
  require samples.size > 0
  claim result.samples == samples

  // Nobody is moved off a sample that's still there.
  claim if samples.has(@samples[@open]) { result.samples[result.open] == @samples[@open] }

  // If it has been changed or deleted, the one in its place is opened.
  place = min(@open, samples.size - 1)
  if samples[place] == @sample() { return Library { samples, open: place } }
  Library { samples, open: samples.find(@sample()) else place }
}

// What to save, given the samples that this tab last knew to be saved, and those that are saved
// now. If both tabs changed one sample, both versions are kept.
pub fn Library.merged(self, known: [Sample], theirs: [Sample]) -> Library {
  claim if theirs == known { result == self }

  // A sample can only go if both tabs had it, and one of them has changed or deleted it.
  claim every it in theirs {
    result.samples.has(it) or (known.has(it) and not @samples.has(it))
  }

  claim every it in @samples {
    result.samples.has(it) or (known.has(it) and not theirs.has(it))
  }

  if theirs == known { return self }
  kept = theirs.filter(it => @samples.has(it) or not known.has(it))
  made_here = @samples.filter(it => not known.has(it) and not theirs.has(it))
  if kept.is_empty() and made_here.is_empty() { return Library.blank() }
  @following(kept + made_here)
}

// The name itself if it's free, or else the name with a number.
pub fn Library.free_name(self, name: Str) -> Text {
  var tried: Text = name, number = 1
  while @samples.any(sample => sample.name == tried) {
    number += 1
    tried = "{name} {number}"
  }

  tried
}

// Which sample differs from before, unless some were added or removed. The open one comes first.
pub fn Library.changed_sample(self, earlier: Library) -> Size? {
  if @samples.size != earlier.samples.size { return none }
  if @sample() != earlier.samples[@open] { return @open }
  for at, sample in @samples {
    if sample != earlier.samples[at] { return at }
  }

  none
}
