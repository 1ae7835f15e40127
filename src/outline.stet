// The shape of a plan file: headings such as `task Wiring`, each followed by its details, such as
// `days 4 6 10`. What the values mean is left to plan_file.
import unicode

// Something wrong with a plan file, and the line that it's on, if it's on one.
pub data Mistake { line: Int?, message: Text }

pub type Heading = project | start | status | calendar | crew | task | risk

pub table Detail | is_list: Bool {
  works          | true
  off            | true
  people         | false
  follows        | false
  days           | false
  after          | true
  needs          | true
  priority       | false
  booked         | false
  finished       | false
  left           | false
  chance         | false
  delay          | false
  hits           | true
}

table belongs_under(detail: Detail, kind: Heading) -> Bool {
  :works or :off                | :calendar                  => true
  :people or :follows           | :crew                      => true
  :days or :after or :needs or :priority or :follows | :task => true
  :booked or :finished or :left | :task                      => true
  :chance or :delay or :hits    | :risk                      => true
  _                             | _                          => false
}

// `value` is all that follows the line's first word.
pub data Line { number: Int, value: Text }

pub fn Line.mistake(self, message: Str) -> Mistake { Mistake { line: @number, message } }

pub data Section { kind: Heading, heading: Line, details: List<(Detail, Line)> = [] }

// Returns each item of a list as a line of its own.
pub fn Section.items(self, detail: Detail) -> List<Line> {
  @details.filter_map(((kind, line)) => if kind == detail { some(line) } else { none })
}

pub fn Section.optional(self, detail: Detail) -> Line? {
  (try @details.first_where(((kind, _)) => kind == detail)).1
}

pub fn Section.required(self, detail: Detail) -> Line {
  @optional(detail)
    else fail @heading.mistake("{@kind.name} '{@heading.value}' has no '{detail.name}' line")
}

pub fn Section.required_items(self, detail: Detail) -> List<Line> {
  _ = @required(detail)
  @items(detail)
}

pub fn read(text: Str) -> List<Section> {
  var sections = List<Section>()
  for index, written in text.trim_prefix("\u{feff}").lines() {
    trimmed = unicode.trim(written)
    if trimmed.chars.any(is_line_break) {
      fail Mistake {
        line: index + 1,
        message: "this line has a stray line break in it, so retype it",
      }
    }

    spaced = trimmed.words().list().join(" ")
    if spaced.is_empty() or spaced.starts_with("#") { continue }

    (first_word, rest) = spaced.cut(' ')
    word = first_word.lower_ascii()
    line = Line { number: index + 1, value: rest else "" }
    if Heading.from_name(word) is some(kind) {
      sections.push(Section { kind, heading: line })
    } else if Detail.from_name(word) is some(detail) {
      if not (sections.last() is some(section) and belongs_under(detail, section.kind)) {
        places =
          Heading.all.filter(kind => belongs_under(detail, kind)).map(kind => Text(kind.name))
        fail line.mistake("'{word}' belongs under a {places.join(" or a ")}")
      }

      sections[sections.size - 1].add(detail, line)
    } else {
      known = Heading.all.map(kind => Text(kind.name)) + Detail.all.map(kind => Text(kind.name))
      fail line.mistake("a line can't begin with '{first_word}', only with: {known.join(", ")}")
    }

    if rest is none { fail line.mistake("nothing follows '{word}'") }
  }

  sections
}

// Only a line feed ends a line, but an editor may show these as if they did too.
fn is_line_break(char: Char) -> Bool {
  char is '\r' | '\u{b}' | '\u{c}' | '\u{85}' | '\u{2028}' | '\u{2029}'
}

fn Section.add(edit self, detail: Detail, line: Line) {
  if detail.is_list {
    for item in line.value.split(',') {
      if item.is_blank() { fail line.mistake("'{detail.name}' has an empty item") }
      @details.push((detail, Line { number: line.number, value: item.trim() }))
    }
  } else if @optional(detail) is some(first) {
    fail line.mistake("'{detail.name}' was already given on line {first.number}")
  } else {
    @details.push((detail, line))
  }
}

// Finds the sections of one kind by name, whatever its case.
pub type Names { kind: Heading, positions: Map<Text, Size> }

pub fn Names.of(kind: Heading, sections: [Section]) -> Names {
  var positions = Map<Text, Size>()
  for at, section in sections {
    line = section.heading
    if line.value.has(',') { fail line.mistake("a name can't have a comma in it") }
    key = unicode.name_key(line.value)
    if positions.get(key) is some(first) {
      fail line.mistake(
        "{kind.name} '{line.value}' is already on line {sections[first].heading.number}"
      )
    }

    positions[key] = at
  }

  Names { kind, positions }
}

// A name that no section has gets the position after the last.
pub fn Names.get_or_add(edit self, name: Str) -> Size {
  @positions.get_or_insert(unicode.name_key(name), @positions.size)
}

pub fn Names.find(self, line: Line) -> Size {
  @positions.get(unicode.name_key(line.value))
    else fail line.mistake("there's no {@kind.name} called '{line.value}'")
}
