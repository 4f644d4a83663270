// A template, and what's reported about it.

import ./doubts { Doubt }
import ./places { Place, encloses }

// Each list is in the order of the original text, which its places refer to.
pub data Template {
  text: Text,
  replacements: List<Replacement>,
  ambiguities: List<Ambiguity>,
  passed_over: List<PassedOver>,
}

// Returns the replacements that could be coincidences, for a person to check.
pub fn Template.coincidences(self) -> List<Replacement> {
  @replacements.filter(replacement => not replacement.doubts.is_empty())
}

// The bytes of the original text that were replaced, or reported as ties.
pub spec fn Template.covered(self) -> Int {
  @replacements.sum(replaced => replaced.place.end - replaced.place.start)
    + @ambiguities.sum(tie => tie.place.end - tie.place.start)
}

// Whether a span is a replacement or a tie, or lies wholly inside one.
pub spec fn Template.accounts_for(self, start: Int, end: Int) -> Bool {
  is_inside_any(start, end, @replacements, @ambiguities)
}

pub spec fn is_inside_any(
  start: Int,
  end: Int,
  replacements: [Replacement],
  ties: [Ambiguity],
) -> Bool {
  (any replaced in replacements { encloses(replaced.place, start, end) })
    or any tie in ties { encloses(tie.place, start, end) }
}

pub spec fn Template.is_in_order(self) -> Bool {
  (every i in 1..@replacements.size {
    @replacements[i - 1].place.end <= @replacements[i].place.start
  })
    and every i in 1..@ambiguities.size {
      @ambiguities[i - 1].place.end <= @ambiguities[i].place.start
    }
}

// A value that became a reference to `name`. One that the caller chose has no doubts.
pub data Replacement { name: Text, place: Place, doubts: List<Doubt>, is_chosen: Bool = false }

// A value that was left literal, because all of `names` have it and none of them has priority.
pub data Ambiguity { names: List<Text>, place: Place }

// A value that's written out, but isn't a replacement or a tie, or wholly inside one. `names` share
// the top priority for it. These places may overlap each other, and those of the other lists.
pub data PassedOver { names: List<Text>, place: Place }
