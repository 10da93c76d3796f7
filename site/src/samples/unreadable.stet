// The saved texts that couldn't be read. Each is kept, exactly as it was, until she dismisses it.
import crc
import json { Json }

// The samples that are showing in their place.
pub table StandIn | sentence: Str {
  starters        | "The starter samples are showing in its place."
  earlier         | "The samples that an earlier release saved are showing in its place."
  latest          | "Your latest readable samples are showing in its place."
}

// A dismissed text is remembered while it's still in storage, or it would be told of again. That's
// by its fingerprint, which gives back the room that its copy took.
pub data Unreadable {
  waiting: List<Text> = [],
  dismissed: List<u32> = [],
  stand_in: StandIn = :latest,  // What has been saved in their place.
}

pub StandIn is Json
pub Unreadable is Json

fn fingerprint(text: Str) -> u32 { crc.crc32(0, text) }

// Takes note of all the unreadable texts that are in storage now.
pub fn Unreadable.note(edit self, found: [Text]) {
  claim every text in old @waiting { @waiting.has(text) }
  claim every text in found {
    @waiting.has(text) or (old @dismissed).has(fingerprint(text))
  }

  claim every text in @waiting {
    (old @waiting).has(text) or (found.has(text) and not (old @dismissed).has(fingerprint(text)))
  }

  for text in found {
    if @waiting.has(text) or @dismissed.has(fingerprint(text)) { continue }
    @waiting.insert(0, text)
  }

  present = found.map(text => fingerprint(text))
  @dismissed.retain(it => present.has(it))
}

pub fn Unreadable.dismiss(edit self, text: Text) {
  claim every other in old @waiting { @waiting.has(other) == (other != text) }

  @waiting.retain(other => other != text)
  @dismissed.push(fingerprint(text))
  if @waiting.is_empty() { @stand_in = :latest }
}
