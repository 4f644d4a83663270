import unexpand { Decision, Place, Syntax, Template, Variable }

// Makes variables from settings such as "PORT=8080".
pub fn variables_of(settings: [Str]) -> List<Variable> {
  settings.map(setting => {
    (name, value) = setting.cut('=')
    Variable { name, value: value else panic("a setting has an =") }
  })
}

pub fn template_of(
  text: Str,
  settings: [Str],
  keep: [Place] = [],
  decisions: [Decision] = [],
) -> Template {
  unexpand.make_template(text, variables_of(settings), Syntax.dollar(), keep, decisions)
}

// A place on the first line of an ASCII text.
pub fn span(start: Size, end: Size) -> Place { Place { start, end, line: 1, column: start + 1 } }

pub fn choose(name: Str, start: Size, end: Size) -> Decision {
  Decision.choose(name, span(start, end))
}

pub fn turn_down(name: Str, start: Size, end: Size) -> Decision {
  Decision.turn_down(name, span(start, end))
}

// Whether nothing is left to check.
pub fn is_done(template: Template) -> Bool {
  template.coincidences().is_empty()
    and template.ambiguities.is_empty()
    and template.passed_over.is_empty()
}

// The names, the start and the end of each place that's passed over.
pub fn passed_in(template: Template) -> List<(Text, Size, Size)> {
  template.passed_over.map(passed => (passed.names.join(" "), passed.place.start, passed.place.end))
}
