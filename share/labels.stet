// The page and the server both test a pallet's label.

// Keeping to ASCII stops two labels from looking the same without being so.
pub fn is_valid(label: Str) -> Bool {
  1 <= label.size <= 30 and label.bytes.all(c => c is 'a'..='z' | 'A'..='Z' | '0'..='9' | '-')
}

expect is_valid("KP-1042")
expect not is_valid(each("", "KP 1", "КP-1"))
