// Which topics count as the same, despite the differences that phones' keyboards make unasked.
import unicode

// Two topics match just when they have the same key. README.md gives the rule.
pub fn key(topic: Str) -> Text {
  // Zero-width spaces go first, as one would keep a letter from joining its accent.
  folded = unicode.name_key(topic.replace("\u{200b}", ""))
  straight = folded.replace("\u{2018}", "'").replace("\u{2019}", "'").replace("\u{2bc}", "'")
  spaced = unicode.words(straight).join(" ")
  unicode.split_suffix_where(spaced, char => char is ' ' | '.').0
}
