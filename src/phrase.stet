// Words that are printed many times. Copying a fixed n bytes and dropping the extra ones is quicker
// than copying a number of bytes that the processor can't predict.
pub type Phrase<n> { head: [u8; n], size: Size, rest: List<u8> }

pub fn Phrase.of<n>(text: [u8]) -> Phrase<n> {
  var head = [u8(0); n]
  held = min(text.size, n)
  head[..held].copy_from(text[..held])
  Phrase { head, size: text.size, rest: text[held..] }
}

pub inline fn Phrase.write<n>(self, edit out: List<u8>) {
  end = out.size + @size
  out.extend(@head)
  if @size <= n { out.truncate(end) } else { out.extend(@rest) }
}

test "a phrase of any length is written whole" (before: List<u8>, text: List<u8>) {
  var out = copy before
  Phrase<4>.of(text).write(edit out)
  expect out == before + text
}
