// Ways for tests to read a printed report.

// The section whose first line begins with the title, just as it's printed.
pub fn section_of(title: Str, report: Str) -> Text {
  report.split_text("\n\n").first_where(each => each.starts_with(title))
    else panic("there's no such section")
}

// The lines of some text, with single spaces between their words.
pub fn plain_lines(text: Str) -> List<Text> {
  text.lines().map(line => line.words().list().join(" "))
}

pub fn lines_under(title: Str, report: Str) -> List<Text> {
  copy plain_lines(section_of(title, report))[1..]
}

// The first number that follows the words.
pub fn number_after(words: Str, report: Str) -> F64 {
  rest = report.cut_text(words).1 else panic("the words aren't there")
  rest.words().first()?.to_float() else panic("no number follows them")
}

// Returns whether that number is within a share of the one that's wanted.
pub fn is_near(words: Str, report: Str, wanted: F64, share: F64) -> Bool {
  (number_after(words, report) / wanted).is_near(1.0, share)
}
