// Replaces the literal values in a text with references to known variables.

pub module

import ./src/variables as variable_index

pub type Variable = variable_index.Variable
pub type VariableError = variable_index.VariableError
