// Reads the escape sequences that the terminal library can't name.

const parameter_bytes = ascii_set("0123456789;")

// Tells the forms that keys have from a terminal's replies, and from a stray end of a paste.
pub fn is_key(sent: [u8]) -> Bool {
  // The keypad, the arrows and F1 to F4 can all begin with Esc O.
  if sent.starts_with("\x1bO") { return true }

  // Any other key is Esc [, perhaps some numbers, and one last byte.
  rest = sent.strip_prefix("\x1b[") else return false
  match rest.trim_chars(parameter_bytes) {
    ['E'] => true                  // the keypad's 5 without Num Lock
    ['G'] => true                  // the same key on the Linux console
    ['~'] => rest != "201~".bytes  // a key that goes by a number, but 201 ends a paste
    ['u'] => true                  // a key in the kitty keyboard protocol
    else => false
  }
}
