// The kinds of text that a client may send.

// A panel, an aircraft or a template. It has just one spelling, since steps are merged by comparing
// these, and "191al" mustn't be taken for another panel than "191AL".
pub type Code = Text where is_code(it), "must be 1 to 40 capital letters, digits and hyphens"

fn is_code(text: Str) -> Bool {
  1 <= text.size <= 40 and text.bytes.all(byte => byte is 'A'..='Z' | '0'..='9' | '-')
}

pub type Title = Text where 1 <= it.char_count() <= 200

expect Code.of(each("191AL", "G-ABCD")) is not none
expect Code.of(each("", "191al", "191AL ", "191ÄL")) is none
