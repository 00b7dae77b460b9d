// Phrases that the screens and the report share.

pub fn count_against(calls: Int, stays: Int) -> Text {
  "{calls.with_noun("call", "calls")} for {stays.with_noun("stay", "stays")}"
}
