// Replaces the literal values in a text with references to known variables.

pub module

import ./src/places
import ./src/reader
import ./src/syntax as syntaxes
import ./src/variables as variable_index

pub type Variable = variable_index.Variable
pub type VariableError = variable_index.VariableError
pub type Syntax = syntaxes.Syntax
pub type Braces = syntaxes.Braces
pub type Escape = syntaxes.Escape
pub type When = syntaxes.When
pub type SyntaxError = syntaxes.SyntaxError
pub type Place = places.Place
pub type ExpandError = reader.ExpandError

// Puts each variable's value in place of its references, and undoes the escapes. A value is copied
// as it is, even if it looks like a reference.
pub fn expand(template: Str, variables: [Variable], syntax: Syntax) -> Text
    fails ExpandError | VariableError {
  reader.expand(template, variable_index.values_by_name(variables), syntax)
}
