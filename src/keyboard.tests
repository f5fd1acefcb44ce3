// What a terminal sends for each key that the tests press.

pub const enter = "\r"
pub const esc = "\x1b"
pub const tab = "\t"
pub const backspace = "\x7f"
pub const delete = "\x1b[3~"
pub const f1 = "\x1bOP"

// Terminals differ in what they send for F1.
pub const every_f1: List<Text> = [f1, "\x1b[11~", "\x1b[[A"]

pub const up = "\x1b[A"
pub const down = "\x1b[B"
pub const right = "\x1b[C"
pub const left = "\x1b[D"
pub const home = "\x1b[H"
pub const end = "\x1b[F"
pub const page_up = "\x1b[5~"
pub const page_down = "\x1b[6~"

pub const ctrl_a = "\x01"
pub const ctrl_c = "\x03"
pub const ctrl_d = "\x04"
pub const ctrl_e = "\x05"
pub const ctrl_f = "\x06"
pub const ctrl_h = "\x08"
pub const ctrl_k = "\x0b"
pub const ctrl_l = "\x0c"
pub const ctrl_q = "\x11"
pub const ctrl_w = "\x17"
pub const ctrl_y = "\x19"
pub const ctrl_z = "\x1a"

// Types a key and two full rows into a new test, and ends on the next pupil's name.
pub const ama_and_kofi = "ab{enter}Ama{enter}ab{enter}Kofi{enter}cb{enter}"

pub fn pasted(text: Str) -> Text { "\x1b[200~{text}\x1b[201~" }

// Each byte is a key, and so is each code that ends in a capital or a tilde.
pub fn every_key() -> List<Text> {
  List.filled_by(128, byte => "{Char(u8(byte))}")
    + List.filled_by(26, at => "\x1b[{Char(u8('A' + at))}")
    + List.filled_by(25, number => "\x1b[{number}~")
    + [f1, "ɛ", pasted("a{enter}")]
}
