// Writes a suspect as the text that a reviewer reads.

part of suspects

pub Suspect is Shown {
  fn text(self) -> Text {
    var text = "{escaped(@column)} = {quoted(@value)} in {records(@count)}"
    if @owner is some(owner) { text.add(" of {quoted(owner.source)}") }
    text.add(" (score {@score})")
    for piece in @evidence { text.add("\n  - {piece}") }
    if @spellings.size > 1 {
      written = @spellings.map(spelling => "{quoted(spelling.value)} ({spelling.count})")
      text.add("\n  written {written.join(", ")}; the evidence is for the first")
    }

    if @owner is some(owner) {
      text.add("\n  judged on that source's {records(owner.records)} alone; ")
      text.add("other sources have it in {records(owner.elsewhere)}")
      return text
    }

    // There's nothing to add if the dataset doesn't name its sources.
    if @sources.any(use => not use.source.is_empty()) { text.add("\n  used by {shares(@sources)}") }
    if not @stands_out_in.is_empty() {
      text.add("\n  stands out within {@stands_out_in.map(source => quoted(source)).join(", ")}")
    }

    if not @legitimate_in.is_empty() {
      text.add("\n  legitimate in {shares(@legitimate_in)}, which the evidence still counts")
      if @spellings.any(spelling => spelling.value != @value and not spelling.spared.is_empty()) {
        text.add(" where it's written {quoted(@value)}")
      }
    }

    text
  }
}

fn quoted(text: Str) -> Text { "\"{escaped(text)}\"" }

fn shares(sources: [SourceUse]) -> Text {
  sources.map(use => "{quoted(use.source)} ({use.count} of {use.records})").join(", ")
}
