import unexpand { Decision, PassedOver, Place, Syntax, Template, Variable }

// Makes variables from settings such as "PORT=8080".
pub fn variables_of(settings: [Str]) -> List<Variable> {
  settings.map(setting => {
    (name, value) = setting.cut('=')
    Variable { name, value: value else panic("a setting has an =") }
  })
}

pub fn template_of(
  text: Str,
  settings: [Str],
  keep: [Place] = [],
  decisions: [Decision] = [],
) -> Template {
  unexpand.make_template(text, variables_of(settings), Syntax.dollar(), keep, decisions)
}

// A place on the first line of an ASCII text.
pub fn span(start: Size, end: Size) -> Place { Place { start, end, line: 1, column: start + 1 } }

pub fn choose(name: Str, start: Size, end: Size) -> Decision {
  Decision.choose(name, span(start, end))
}

pub fn turn_down(name: Str, start: Size, end: Size) -> Decision {
  Decision.turn_down(name, span(start, end))
}

// Whether nothing is left to check.
pub fn is_done(template: Template) -> Bool {
  template.coincidences().is_empty()
    and template.ambiguities.is_empty()
    and template.passed_over.is_empty()
}

// An entry to expect, with its line and column, on the first line of an ASCII text.
pub fn passed(names: [Text], start: Size, end: Size) -> PassedOver {
  PassedOver { names, place: span(start, end) }
}

// The names, the start and the end of each place that's passed over, in any text.
pub fn passed_in(template: Template) -> List<(Text, Size, Size)> {
  template.passed_over.map(entry => (entry.names.join(" "), entry.place.start, entry.place.end))
}

// Every text that's made of one to `most` fragments, shortest first.
pub fn short_texts(fragments: [Str], most: Int) -> List<Text> {
  var all = List<Text>(), longest: List<Text> = [""]
  for _ in 0..most {
    longest = longest.flat_map(text => fragments.map(fragment => text + fragment))
    all.extend(longest)
  }

  all
}

expect short_texts(["a", "b"], 2) == ["a", "b", "aa", "ab", "ba", "bb"]

// Characters to put beside a value. Each kind has several scripts and sizes.
pub const letters: List<Text> = ["a", "Z", "é", "я", "端", "𐐀", "\u{301}", "\u{93e}", "\u{20dd}"]
pub const digits: List<Text> = ["0", "9", "٨", "३", "１", "𝟗"]

pub const others: List<Text> = [
  "_",
  "＿",
  "'",
  "·",
  ".",
  " ",
  "²",
  "Ⅷ",
  "😀",
  "\u{ad}",
  "\u{200d}",
  "\u{200e}",
  "\u{fe0f}",
]
