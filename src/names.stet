// The name of a product, a color or a shape. It has to fit in a path, and has no capitals so that
// "Red" and "red" can't become two colors.
pub type Name = Text where is_name(it), "must be 1 to 64 of a-z, 0-9, - and _"

fn is_name(text: Str) -> Bool {
  1 <= text.size <= 64 and text.bytes.all(c => c is 'a'..='z' | '0'..='9' | '-' | '_')
}

expect is_name("sku-1042_b")
expect not is_name(each("", "Red", "a b", "a/b", "..", "é", "a".repeat(65)))
