// The text of a label, or plain text, as it was written.

// A plain-text fallback, or brackets with no field, may have separators inside, which are always
// printed and so become part of the text. `seams` has the offsets where those start and end, since
// the stops on either side of one weren't written in a row.
pub type Wording { pub readonly text: Text, pub readonly seams: List<Size> }
  claim @seams.is_sorted() and every seam in @seams { seam <= @text.size }

pub fn Wording.new(take text: Text = "") -> Wording { Wording { text, seams: [] } }

pub fn Wording.add(edit self, text: Str) { @text.add(text) }

pub fn Wording.add_separator(edit self, text: Str) {
  @seams.push(@text.size)
  @text.add(text)
  @seams.push(@text.size)
}

pub fn Wording.append(edit self, more: Wording) {
  for seam in more.seams { @seams.push(@text.size + seam) }
  @text.add(more.text)
}
