// Reads and writes a show's file.
import io
import json
import ./band { Refusal }
import ./show { Show }

pub type ShowFile {
  path: Path,
  contents: Frozen<Text>? = none,       // What the file held when it was last read or written here.
  warned_of: ChangedElsewhere? = none,  // The last change since then that a save was refused for.
}

// `found` is what the file held.
pub data ChangedElsewhere { found: Frozen<List<u8>> }

// What a save does about a change that something else has made to the file.
pub type IfChanged = refuse | overwrite_if_warned

pub fn encode(show: Show) -> Text {
  claim json.means_as_saved(result, show)

  json.pretty(json.encode(show)) + "\n"
}

pub fn decode(text: Str) -> Show {
  claim if succeeds { result.is_sound() }

  // With the claim on `encode`, a show that passed its check reads back as it was.
  claim every show: Show {
    if json.means_as_saved(text, show) and show.check() returns _ { succeeds and result == show }
  }

  saved = json.decode_saved<Show>(text) catch e { fail Refusal { reason: "{e}" } }
  saved.check()
  saved
}

// The show is none if there's no such file yet.
pub fn open(path: Path) -> (ShowFile, Show?) {
  text = io.read_text(path) catch io.Error { reason: :missing, .. } {
    return (ShowFile { path }, none)
  }

  saved = decode(text)
  (ShowFile { path, contents: Frozen.of(text) }, saved)
}

// Fails with ChangedElsewhere if it won't replace what someone else has written. That failure is
// the warning, so the director has to be shown it.
pub fn ShowFile.save(edit self, show: Show, if_changed: IfChanged) {
  text = encode(show)
  io.update(@path, found => {
    if found is some(bytes) and not @is_known(bytes) and bytes != text.bytes {
      change = ChangedElsewhere { found: Frozen.of(copy bytes) }
      if if_changed is :refuse or @warned_of != change { fail change }
    }

    copy text.bytes
  }) catch ChangedElsewhere(change) {
    @warned_of = change
    fail change
  }

  (@contents, @warned_of) = (Frozen.of(text), none)
}

fn ShowFile.is_known(self, bytes: [u8]) -> Bool {
  @contents is some(known) and known.value.bytes == bytes
}

// A file's name, without its folder or its extension.
pub fn title_of(path: Str) -> Text {
  (whole, last) = path.cut_last('/')
  stem = (last else whole).cut_last('.').0
  if stem.trim_chars(".").is_empty() { "show" } else { stem }
}
