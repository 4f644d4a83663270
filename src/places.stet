// Where something is in a text, both for programs and for people.

// `start` and `end` are byte offsets. The line and the column are those of `start`, and count from
// 1. A column counts characters.
pub data Place { start: Size, end: Size, line: Int, column: Int }

pub spec fn overlaps(place: Place, start: Int, end: Int) -> Bool {
  place.start < end and start < place.end
}

pub spec fn encloses(place: Place, start: Int, end: Int) -> Bool {
  place.start <= start and end <= place.end
}

pub spec fn is_exactly(place: Place, start: Int, end: Int) -> Bool {
  place.start == start and place.end == end
}

pub spec fn is_clear(start: Int, end: Int, places: [Place]) -> Bool {
  every place in places { not overlaps(place, start, end) }
}

// Finds the places of spans in the order of their starts, reading the text only once.
pub type Locator { text: Str, at: Size = 0, line: Int = 1, column: Int = 1 }

pub fn Locator.new(text: Str) -> Locator { Locator { text } }

pub fn Locator.place(edit self, start: Size, end: Size) -> Place {
  require @at <= start <= @text.size

  for char in @text[@at..start].chars {
    if char == '\n' {
      @line += 1
      @column = 1
    } else {
      @column += 1
    }
  }

  @at = start
  Place { start, end, line: @line, column: @column }
}

pub fn place_of_char(text: Str, at: Size) -> Place {
  require text.is_boundary(at)

  var locator = Locator(text)
  locator.place(at, at + text[at..].first_chars(1).size)
}

expect place_of_char("a\r\néü", 5) == Place { start: 5, end: 7, line: 2, column: 2 }
