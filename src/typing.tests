// What a terminal sends for each key that the tests press, and around a paste. They're written out
// again here, so that a slip in keys.stet can't change both.
pub const paste_start = "\u{1b}[200~"
pub const paste_end = "\u{1b}[201~"
pub const esc = "\u{1b}"
pub const up = "\u{1b}[A"
pub const down = "\u{1b}[B"
pub const right = "\u{1b}[C"
pub const left = "\u{1b}[D"
pub const ctrl_left = "\u{1b}[1;5D"
pub const delete = "\u{1b}[3~"
pub const shift_tab = "\u{1b}[Z"
pub const alt_b = "\u{1b}b"
pub const alt_d = "\u{1b}d"
pub const alt_f = "\u{1b}f"
pub const backspace = "\u{7f}"
pub const ctrl_space = "\u{0}"
pub const ctrl_a = "\u{1}"
pub const ctrl_c = "\u{3}"
pub const ctrl_d = "\u{4}"
pub const ctrl_e = "\u{5}"
pub const ctrl_f = "\u{6}"
pub const ctrl_g = "\u{7}"
pub const ctrl_k = "\u{b}"
pub const ctrl_l = "\u{c}"
pub const ctrl_n = "\u{e}"
pub const ctrl_p = "\u{10}"
pub const ctrl_q = "\u{11}"
pub const ctrl_r = "\u{12}"
pub const ctrl_s = "\u{13}"
pub const ctrl_u = "\u{15}"
pub const ctrl_w = "\u{17}"
pub const ctrl_x = "\u{18}"
pub const ctrl_z = "\u{1a}"
pub const ctrl_backslash = "\u{1c}"
pub const ctrl_underscore = "\u{1f}"
