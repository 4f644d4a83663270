// A law about two calls, which is here only to be proved.

import ./unexpand { Place, Syntax, Variable }

// Expanding a template with the same variables never fails, and gives the original text exactly.
pub fn expands_back(text: Str, variables: [Variable], syntax: Syntax, keep: [Place]) -> Bool {
  claim result

  template = unexpand.make_template(text, variables, syntax, keep) catch _ { return true }
  expanded = unexpand.expand(template.text, variables, syntax) catch _ { return false }
  expanded == text
}
