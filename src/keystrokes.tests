// What a terminal sends for the keys that aren't letters.
import random

pub const up = "\x1b[A"
pub const down = "\x1b[B"
pub const right = "\x1b[C"
pub const left = "\x1b[D"
pub const far_right = "\x1b[1;2C"  // With Shift.
pub const home = "\x1b[H"
pub const end = "\x1b[F"
pub const enter = "\r"
pub const escape = "\x1b"
pub const tab = "\t"
pub const backspace = "\x7f"
pub const ctrl_c = "\x03"
pub const ctrl_l = "\x0c"

const all_keys = List.filled(4, [up, down, left, right, enter].map(key => "{key}"))
    .flat_map(keys => keys)
  + [far_right, escape, escape, tab, home, end].map(key => "{key}")
  + "0124gzZvotT ,.<>lacbmexfFksssS[]ppPrrRhACXnnND+-}uUiB?".char_list().map(key => "{key}")

// A key that doesn't need the disk, and doesn't quit.
pub fn any_key(edit rng: random.Rng) -> Text { all_keys[rng.below(all_keys.size)] }
