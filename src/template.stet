// A template, and what's reported about it.

import ./doubts { Doubt }
import ./places { Place }

// Both lists are in the order of the original text, which their places refer to.
pub data Template { text: Text, replacements: List<Replacement>, ambiguities: List<Ambiguity> }

// Returns the replacements that could be coincidences, for a person to check.
pub fn Template.coincidences(self) -> List<Replacement> {
  @replacements.filter(replacement => not replacement.doubts.is_empty())
}

// A value that became a reference to `name`.
pub data Replacement { name: Text, place: Place, doubts: List<Doubt> }

// A value that was left literal, because all of `names` have it and none of them has priority.
pub data Ambiguity { names: List<Text>, place: Place }
