// What a terminal sends for each key that a test presses. Enter is "\r".

pub const up = "\x1b[A"
pub const down = "\x1b[B"
pub const right = "\x1b[C"
pub const left = "\x1b[D"
pub const home_key = "\x1b[H"
pub const end_key = "\x1b[F"
pub const ctrl_home = "\x1b[1;5H"
pub const page_up = "\x1b[5~"
pub const page_down = "\x1b[6~"
pub const backspace = "\x7f"
pub const delete = "\x1b[3~"
pub const escape = "\x1b"

pub const ctrl_c = "\x03"
pub const ctrl_e = "\x05"
pub const ctrl_f = "\x06"
pub const ctrl_g = "\x07"
pub const ctrl_k = "\x0b"
pub const ctrl_n = "\x0e"
pub const ctrl_p = "\x10"
pub const ctrl_q = "\x11"
pub const ctrl_r = "\x12"
pub const ctrl_s = "\x13"
pub const ctrl_t = "\x14"
pub const ctrl_y = "\x19"
pub const ctrl_z = "\x1a"

pub fn paste(text: Str) -> Text { "\x1b[200~{text}\x1b[201~" }

// Columns and rows count from 1.
pub fn click(column: Int, row: Int) -> Text { "\x1b[<0;{column};{row}M" }

pub fn wheel_up(column: Int, row: Int) -> Text { "\x1b[<64;{column};{row}M" }
