// The least and the most that a setting can be. Its type, its slider and its refusal share these.
pub data Limits { least: Int, most: Int }

pub fn Limits.in_words(self) -> Text { "{@least.with_commas()} to {@most.with_commas()}" }
