// Reads a position as a marcher would, and returns steps from the 50 or the front sideline.

fn paced(words: Str) -> F64 { words.words().filter_map(word => word.to_float())[0] }

pub fn follow_across(words: Str) -> F64 {
  if words == "On the 50" { return 0.0 }
  (_, some(line)) = words.cut_text("the ") else panic("no yard line")
  yards = if line == "goal line" { 0.0 } else { paced(line) }
  var out = (50.0 - yards) * 8.0 / 5.0
  if words.contains("inside") { out -= paced(words) }
  if words.contains("outside") { out += paced(words) }
  if words.starts_with("Side 1") { -out } else { out }
}

pub fn follow_back(words: Str, hash: F64) -> F64 {
  in_from_side = if words.ends_with("hash") { hash } else { 0.0 }
  line = if words.contains("the back") { 84.0 - in_from_side } else { in_from_side }
  if words.contains("behind") { return line + paced(words) }
  if words.contains("in front of") { line - paced(words) } else { line }
}
