# unexpand
Replaces the literal values in a text with references to known variables.
