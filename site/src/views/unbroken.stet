// Text in which no range of times, such as 22:00–07:00, wraps at its dash. A joining character
// would do that too, but would end up in whatever she copies from the page.
pub view Unbroken(text: Str) {
  for i, (part, is_range) in cut_at_ranges(text) key i {
    if is_range { <span class="range">{part}</span> } else { {part} }
  }
}

const range_size = "22:00–07:00".size

// The text's parts in order, each with whether it's a range.
fn cut_at_ranges(text: Str) -> List<(Text, Bool)> {
  var parts = List<(Text, Bool)>(), done = 0
  for at in 0..=text.size - range_size {
    if at < done or not is_range(text.bytes[at..at + range_size]) { continue }
    parts.append([(text[done..at], false), (text[at..at + range_size], true)])
    done = at + range_size
  }

  parts.push((text[done..], false))
  parts
}

fn is_range(bytes: [u8]) -> Bool {
  bytes.map(byte => if byte.is_digit() { u8('0') } else { byte }) == "00:00–00:00".bytes
}

test "only a range of times is kept together, and no text is lost" (before: Text, after: Text) {
  text = "{before} 22:00–00:00, Ana–Joy {after}"
  parts = cut_at_ranges(text)
  expect parts.map(part => part.0).join("") == text
  expect parts.has(("22:00–00:00", true)) and not parts.any(part => part.1 and part.0.has('A'))
}
