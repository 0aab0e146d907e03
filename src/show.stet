// A whole show, as it's saved, and every edit that can be made to it.
import json { Json }
import ./band { Headcount, Letter, Name, Refusal, Section }
import ./field { Hashes, Point }
import ./formation { Change, Formation, Part, Shape }
import ./outline { Outline }
import ./trouble { Limits }

// Counts a minute.
pub type Tempo = Int where 1 <= it <= 999

pub data Settings { tempo: Tempo = 120, hashes: Hashes = :high_school, limits: Limits = Limits {} }

pub data Show { sections: List<Section>, settings: Settings = Settings {}, sets: List<Formation> }

pub Show is Json { is_saved = true }

pub type Edit =
  | in_set(set: Size, Change)
  | copy_set(set: Size)
  | insert_set(after: Size, Formation)
  | remove_set(set: Size)
  | add_section(Name)
  | rename_section(section: Size, Name)
  | resize_section(section: Size, Headcount)
  | remove_section(section: Size)
  | configure(Settings)
  | restore(Frozen<Show>)

// Where the set that's now at this position was before the edit, or none if the edit brought it.
// This follows a set even if the edit changed it, as its routes have to be followed. A restore
// brings every set, with routes of its own. To find the sets that are unchanged, even by a restore,
// rematching.stet compares their shapes instead.
pub fn Edit.earlier_position(self, set: Size) -> Size? {
  match self {
    :restore(_) => none
    :copy_set(after) | :insert_set(after, _) if set == after + 1 => none
    :copy_set(after) | :insert_set(after, _) if set > after => set - 1
    :remove_set(removed) if set >= removed => set + 1
    else => set
  }
}

const new_section_size = 8

const usual_sections = [
  Section { letter: 'F', name: "Flutes", size: 8 },
  Section { letter: 'C', name: "Clarinets", size: 8 },
  Section { letter: 'S', name: "Saxes", size: 8 },
  Section { letter: 'T', name: "Trumpets", size: 16 },
  Section { letter: 'L', name: "Low brass", size: 16 },
  Section { letter: 'D', name: "Drums", size: 8 },
]

// A band of 64, in a block between the 40s.
pub fn Show.starter() -> Show {
  block = Outline {
    kind: :block(none),
    start: Point { x: -56, y: 112 },
    end: Point { x: 56, y: 224 },
  }

  parts = usual_sections.map(section => Part { section: section.letter, count: section.size })
  Show {
    sections: copy usual_sections[..],
    sets: [Formation { shapes: [Shape { outline: block, parts }] }],
  }
}

pub spec fn Show.is_sound(self) -> Bool {
  @sections.all_distinct(section => section.letter)
    and every set in @sets { set.is_sound(@sections) }
}

pub spec fn Show.differs_only_in_routes(self, other: Show) -> Bool {
  @sections == other.sections
    and @settings == other.settings
    and @sets.size == other.sets.size
    and every i in 0..@sets.size {
      @sets[i].counts == other.sets[i].counts and @sets[i].shapes == other.sets[i].shapes
    }
}

// Fails unless the show can be charted.
pub fn Show.check(self) {
  claim if succeeds { @is_sound() }

  if @sets.is_empty() { fail Refusal { reason: "a show needs at least one set" } }
  if not @sets[0].routes.is_empty() { fail Refusal { reason: "the opening set has no routes" } }
  if @sections.is_empty() { fail Refusal { reason: "a band needs at least one section" } }
  if formation.has_repeats(@sections.map(section => section.letter)) {
    fail Refusal { reason: "two sections have the same letter" }
  }

  for index, set in @sets {
    set.check(@sections) catch e { fail Refusal { reason: "in set {index + 1}, {e.reason}" } }
  }
}

// Returns the show with this edit made. The positions in the edit must be ones that the show has.
// It leaves stale bends for Document to drop, since that has the charts.
pub fn Show.after(self, change: Edit) -> Show {
  claim if succeeds { result.check() returns _ and result.is_sound() }
  claim if succeeds and change is :in_set(changed, _) {
    result.sets.size == @sets.size
      and every i in 0..@sets.size { i == changed or identical(result.sets[i], @sets[i]) }
  }

  claim if succeeds and change is :in_set(_, :set_routes(_)) { result.differs_only_in_routes(self) }
  claim if succeeds and change is :copy_set(copied) {
    identical(result.sets.without(copied + 1), @sets) and result.sets[copied + 1].routes.is_empty()
  }

  claim if succeeds and change is :insert_set(after, added) {
    identical(result.sets.without(after + 1), @sets) and identical(result.sets[after + 1], added)
  }

  // Whichever set now opens the show has no routes.
  claim if succeeds and change is :remove_set(removed) {
    identical(result.sets[1..], @sets.without(removed)[1..])
      and result.sets[0] == @sets.without(removed)[0].without_routes()
  }

  claim if succeeds and change is :configure(_) | :rename_section(_, _) {
    identical(result.sets, @sets)
  }

  claim if succeeds and change is :add_section(name) { result.has_added(self, name) }
  claim if succeeds and change is :resize_section(index, size) {
    result.sections == @sections.with_item_at(index, Section { ..@sections[index], size })
      and if @is_sound() { result.has_respaced_only(self, @sections[index].letter) }
  }

  claim if succeeds and change is :remove_section(index) {
    result.sections == @sections.without(index)
      and if @is_sound() { result.has_respaced_only(self, @sections[index].letter) }
  }

  claim if succeeds and change is :rename_section(index, name) {
    result.sections == @sections.with_item_at(index, Section { ..@sections[index], name })
  }

  claim if succeeds
      and change is :in_set(_, _)
        | :copy_set(_)
        | :insert_set(_, _)
        | :remove_set(_)
        | :configure(_) {
    result.sections == @sections
  }

  claim if succeeds and change is not :restore(_) {
    result.settings == if change is :configure(settings) { settings } else { @settings }
  }

  claim if change is :restore(kept) {
    succeeds == (kept.value.check() returns _) and if succeeds { result == kept.value }
  }

  var next = copy self
  match change {
    :in_set(set, step) => next.sets[set].apply(step)
    :copy_set(set) => next.sets.insert(set + 1, @sets[set].without_pins().without_routes())
    :insert_set(set, added) => next.sets.insert(set + 1, added)
    :remove_set(set) => {
      _ = next.sets.remove(set)
      if edit next.sets.first() is some(opening) { opening.routes.clear() }
    }
    :add_section(name) => next.add_section(name)
    :rename_section(section, name) => next.sections[section].name = name
    :resize_section(section, size) => next.resize_section(section, size)
    :remove_section(section) => {
      next.respace(@sections[section].letter, 0)
      _ = next.sections.remove(section)
    }
    :configure(settings) => next.settings = settings
    :restore(kept) => next = kept.value
  }

  next.check()
  next
}

fn Show.resize_section(edit self, section: Size, size: Headcount) {
  @sections[section].size = size
  @respace(@sections[section].letter, size)
}

fn Show.respace(edit self, section: Letter, size: Size) {
  claim @sections == old @sections and @settings == old @settings
  claim if every set in old @sets { set.spots_for(section) > 0 } {
    @has_respaced_only(old self, section)
  }

  for edit set in @sets { set.resize_section(section, size) }
}

spec fn Show.has_respaced_only(self, before: Show, section: Letter) -> Bool {
  @sets.size == before.sets.size
    and every i in 0..@sets.size { @sets[i].has_respaced_only(before.sets[i], section) }
}

// The band has one more section, and each set has one more shape, which only they stand in.
spec fn Show.has_added(self, before: Show, name: Str) -> Bool {
  @sections.last() is some(added)
    and added.name == name
    and @sections == before.sections + [added]
    and @sets.size == before.sets.size
    and every i in 0..@sets.size { has_new_shape(@sets[i], before.sets[i], added.letter) }
}

spec fn has_new_shape(set: Formation, before: Formation, section: Letter) -> Bool {
  set.counts == before.counts
    and set.routes == before.routes
    and set.shapes.last() is some(added)
    and set.shapes == before.shapes + [added]
    and every part in added.parts { part.section == section }
}

// The new section gets a line of its own in every set, so nobody else moves.
fn Show.add_section(edit self, name: Name) {
  claim @settings == old @settings
  claim if succeeds { @has_added(old self, name) }

  letter = band.free_letter(@sections, name)
    else fail Refusal { reason: "every letter from A to Z already names a section" }
  @sections.push(Section { letter, name, size: new_section_size })
  parts: List<Part> = [Part { section: letter, count: new_section_size }]
  for edit set in @sets {
    set.shapes.push(Shape { outline: waiting_line(letter), parts })
  }
}

// Each letter has its own place to wait, in one of the end zones.
fn waiting_line(letter: Letter) -> Outline {
  place = Int(letter) - Int('A')
  out = field.goal_line + (2 + place / 2) * field.step
  x = if place % 2 == 0 { -out } else { out }
  Outline {
    kind: :line,
    start: Point { x, y: 28 * field.step },
    end: Point { x, y: 56 * field.step },
  }
}
