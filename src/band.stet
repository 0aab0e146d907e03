// Who marches: the sections, and the label of each marcher in them.
import json { Json }

// Why an edit or a file was turned down, in words for the director.
pub data Refusal { reason: Text }

pub type Letter = Char where it is 'A'..='Z'
pub type Headcount = Int where 1 <= it <= 999

pub type Name = Text where is_name(it), "must be a line of printable text"

pub fn is_name(text: Str) -> Bool {
  not text.is_blank() and not text.char_list().any(char => char.is_unsafe_to_print())
}

pub data Section is Json { letter: Letter, name: Name, size: Headcount }

// One marcher, such as T3. Numbers start at 1 in each section.
pub data Label is Json { section: Letter, number: Headcount }

pub Label is Shown {
  fn text(self) -> Text { "{@section}{@number}" }
}

// Lists everyone, section by section. Other lists of marchers are in this order.
pub fn roster(sections: [Section]) -> List<Label> {
  claim result.size == sections.sum(section => section.size)
  claim if sections.all_distinct(section => section.letter) { result.all_distinct(label => label) }
  claim every label: Label {
    result.has(label) == any section in sections {
      section.letter == label.section and label.number <= section.size
    }
  }

  sections.flat_map(section => {
    List.filled_by(section.size, i => Label { section: section.letter, number: i + 1 })
  })
}

// Prefers a letter of the name, and returns none if all 26 are taken.
pub fn free_letter(sections: [Section], name: Str) -> Letter? {
  candidates = "{name.upper_ascii()}ABCDEFGHIJKLMNOPQRSTUVWXYZ".char_list()
  for letter in candidates.filter_map(char => Letter.of(char)) {
    if not sections.any(section => section.letter == letter) { return letter }
  }

  none
}

test "a section takes the first free letter of its name" {
  trumpets = Section { letter: 'T', name: "Trumpets", size: 2 }
  expect free_letter([trumpets], "tubas") == 'U' and free_letter([trumpets], "T 2") == 'A'
  expect roster([trumpets]).map(label => "{label}") == ["T1", "T2"]
}
