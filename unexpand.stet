// Replaces the literal values in a text with references to known variables.

pub module

import ./src/syntax as syntaxes
import ./src/variables as variable_index

pub type Variable = variable_index.Variable
pub type VariableError = variable_index.VariableError
pub type Syntax = syntaxes.Syntax
pub type Braces = syntaxes.Braces
pub type Escape = syntaxes.Escape
pub type When = syntaxes.When
pub type SyntaxError = syntaxes.SyntaxError
