// Where one show's files go, under a folder that all shows share, such as sheets/.
//
// It goes by how the path of the show's file is spelled. No two spellings share a folder unless
// they differ just by "./" or a doubled slash.

// The names of folders, each inside the one before. Only the first can be like a file's name.
pub type ShowFolder { names: List<Text> }

// fall.json has the folder fall, and 2026/fall.json has 2026/fall.
pub fn ShowFolder.of(path: Str) -> ShowFolder {
  var names = path.split('/').filter(name => name is not "" | ".").map(name => "{name}")
  var marks = List<Text>()
  if path.starts_with("/") { marks.push("_root") }
  if names.last()?.strip_suffix(".json") is some(stem) and stem is not "" | "." | ".." {
    names[names.size - 1] = "{stem}"
  } else {
    marks.push("_other")
  }

  if marks.is_empty() and names.size == 1 { return ShowFolder { names } }
  ShowFolder { names: marks + names.map(escape) }
}

// So that a name is never taken for a mark, for "..", or for a file in another show's folder.
fn escape(name: Text) -> Text {
  if name.has('.') or name.starts_with("_") { "_{name}" } else { name }
}

pub fn ShowFolder.under(self, top: Path) -> Path {
  var folder = top
  for name in @names { folder = "{folder}/{name}" }
  folder
}

pub ShowFolder is Shown {
  fn text(self) -> Text { @names.join("/") }
}
