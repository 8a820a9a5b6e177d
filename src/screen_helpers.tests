// Keys and words that the tests of the view and of the whole program share.
pub const up = "\x1b[A"
pub const down = "\x1b[B"
pub const left = "\x1b[D"
pub const shift_tab = "\x1b[Z"
pub const ctrl_g = "\x07"
pub const ctrl_p = "\x10"

// Ctrl-U, which empties a field whose cursor is at its end.
pub const erase = "\x15"

pub const recorder_question = "Is the recorder still on that recording?"
pub const went_back = "You went back to this."
pub const nothing_closed = "nothing is closed until you describe it."

pub fn single_spaced(text: Str) -> Text { text.words().list().join(" ") }
