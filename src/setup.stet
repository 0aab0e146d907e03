// Changing the band, the tempo and what counts as trouble.
part of app

pub type SetupRow = tempo | clearance | longest_stride | hashes | section(Size)

pub fn App.setup_rows(self) -> List<SetupRow> {
  settings: List<SetupRow> = [:tempo, :clearance, :longest_stride, :hashes]
  settings + List.filled_by(@show().sections.size, i => SetupRow.section(i))
}

// Returns the row's name and its value.
pub fn SetupRow.describe(self, show: Show) -> (Text, Text) {
  settings = show.settings
  match self {
    :tempo => ("Tempo", "{settings.tempo} counts a minute")
    :clearance => ("Too close", "under {field.steps_text(settings.limits.clearance)}")
    :longest_stride => {
      inches = settings.limits.longest_stride
      ("Longest stride", "{inches} inches ({(180.0 / F64(inches)).to_fixed(1)} to 5)")
    }
    :hashes => ("Hashes", "{settings.hashes.title}")
    :section(index) => {
      section = show.sections[index]
      ("{section.letter} {section.name}", section.size.with_noun("marcher", "marchers"))
    }
  }
}

// Returns none if the value would be out of range.
fn SetupRow.edit_by(self, show: Show, more: Int) -> Edit? {
  var settings = show.settings
  edit limits = settings.limits
  match self {
    :tempo => settings.tempo = try Tempo.of(settings.tempo + more)
    :clearance => limits.clearance = try Clearance.of(limits.clearance + more)
    :longest_stride => limits.longest_stride = try Inches.of(limits.longest_stride + more)
    :hashes => settings.hashes = if settings.hashes is :college { :high_school } else { :college }
    :section(index) =>
      return :resize_section(index, try Headcount.of(show.sections[index].size + more))
  }

  :configure(settings)
}

pub fn App.adjust(edit self, row: SetupRow, more: Int) {
  change = row.edit_by(@show(), more) else return @warn("That would be out of range.")
  name = row.describe(@show()).0
  title = if change is :resize_section(index, size) {
    "{@show().sections[index].name}: now {size}, with their shapes respaced in every set"
  } else {
    "Changed \"{name}\""
  }

  _ = @commit(change, title, @playhead.set)
}

// Warns, and returns none, if what was typed won't do.
fn App.accept_name(edit self, typed: Str) -> Name? {
  name = Name.of(typed.trim())
  if name is none { @warn("A section needs a name that can be printed.") }
  name
}

fn App.add_section(edit self, name: Name) {
  title = "Added {name}, who wait in an end zone in every set"
  _ = @commit(:add_section(name), title, @playhead.set)
  @setup_row = @setup_rows().size - 1
}

fn App.rename_section(edit self, section: Size, name: Name) {
  title = "Renamed {@show().sections[section].name} to {name}"
  _ = @commit(:rename_section(section, name), title, @playhead.set)
}

pub fn App.remove_section(edit self, section: Size) {
  title = "Removed {@show().sections[section].name}, and respaced their shapes in every set"
  _ = @commit(:remove_section(section), title, @playhead.set)
}
