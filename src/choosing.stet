// Choosing the section that keys act on.
part of app

// The chosen section, or all of them.
fn App.chosen_sections(self) -> List<Section> {
  @show().sections.filter(section => @section is none or @section == section.letter)
}

pub fn App.section_title(self) -> Text {
  if @section is none { "the whole band" } else { @chosen_sections()[0].name }
}

// The sections are numbered from 1, and 0 is the whole band.
pub fn App.choose_section(edit self, number: Size) {
  sections = @show().sections
  if number > sections.size {
    return @warn("The band has only {sections.size.with_noun("section", "sections")}.")
  }

  @section = if number == 0 { none } else { sections[number - 1].letter }
}

pub fn App.next_section(edit self) {
  sections = @show().sections
  next = if sections.find_where(each => each.letter == @section) is some(index) {
    index + 2
  } else {
    1
  }

  @choose_section(next % (sections.size + 1))
}
