// The names of a ring's variables.

pub type Names {
  pub readonly in_order: List<Text>,
  // All the names in one text, so that two rings are quick to compare.
  joined: Text,
  positions: Map<Text, Size>,
}

pub Names is Equal {
  fn equals(self, other: Names) -> Bool { @joined == other.joined }
}

pub fn Names.new() -> Names { Names { in_order: [], joined: "", positions: Map() } }

pub fn Names.add(edit self, name: Str) {
  @positions[name] = @in_order.size
  @in_order.push(name)
  @joined.add("{name} ")
}

pub fn Names.position(self, name: Str) -> Size? { try @positions.get(name) }

// A name can't be mistaken for a number or an operator.
pub fn is_name(text: Str) -> Bool {
  not text.is_empty() and not text[0].is_digit() and text.bytes.all(byte => is_in_name(byte))
}

pub fn is_in_name(byte: u8) -> Bool {
  byte is 'a'..='z' | 'A'..='Z' | '0'..='9' | '_' or byte > 127
}
