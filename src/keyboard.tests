// What a terminal sends for the keys that aren't plain text.

pub const backspace = "\x7f"
pub const delete = "\x1b[3~"
pub const up = "\x1b[A"
pub const down = "\x1b[B"
pub const right = "\x1b[C"
pub const left = "\x1b[D"
pub const home = "\x1b[H"
pub const end = "\x1b[F"
pub const page_up = "\x1b[5~"
pub const page_down = "\x1b[6~"
pub const escape = "\x1b"
pub const shift_tab = "\x1b[Z"
pub const f5 = "\x1b[15~"
pub const ctrl_c = "\x03"
pub const ctrl_n = "\x0e"
pub const ctrl_q = "\x11"
pub const ctrl_u = "\x15"
pub const ctrl_y = "\x19"

// From a terminal that marks where a paste begins and ends.
pub fn pasted(text: Str) -> Text { "\x1b[200~{text}\x1b[201~" }
