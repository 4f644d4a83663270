// What a variable's name may be: the ASCII identifiers that nearly every template language accepts.

pub const name_start = ascii_set_where(byte => byte is 'a'..='z' | 'A'..='Z' | '_')
pub const name_part = ascii_set_where(byte => byte is 'a'..='z' | 'A'..='Z' | '_' | '0'..='9')

pub fn is_name(text: [u8]) -> Bool {
  text.size > 0 and name_start.has(text[0]) and text.all(byte => name_part.has(byte))
}

expect is_name(each("HOME", "_", "db_port2"))
expect not is_name(each("", "2nd", "db.port", "é"))
