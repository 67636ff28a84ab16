// Words that are printed many times. Copying a fixed n bytes and dropping the extra ones is quicker
// than copying a number of bytes that the processor can't predict.
pub data Phrase<n> { head: [u8; n], head_size: u8, rest: List<u8> } where head_size <= n

pub fn Phrase.of<n>(text: [u8]) -> Phrase<n> {
  var head = [u8(0); n]
  held = min(text.size, n)
  head[..held].copy_from(text[..held])
  Phrase { head, head_size: u8(held), rest: text[held..] }
}
