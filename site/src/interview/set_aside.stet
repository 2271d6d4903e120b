// Finds the writing that the outline has no gap for, since the claim or an approach has changed.
import ../outline/lines { Line }

// Something that was typed for a gap, whether or not it was put in it.
pub data Writing { key: Text, text: Text }

pub fn set_aside(written: [Writing], lines: [Line]) -> List<Text> {
  // Nothing that was written is out of reach.
  claim every writing in written {
    writing.text.is_blank() or result.has(writing.text) or any line in lines {
      line.gap is some(gap) and gap.key == writing.key and gap.need is :argument | :value(_)
    }
  }

  var texts = List<Text>()
  for writing in written {
    is_in_reach = lines.any(line => takes_writing(line, writing.key))
    if not is_in_reach and not writing.text.is_blank() and not texts.has(writing.text) {
      texts.push(writing.text)
    }
  }

  texts
}

fn takes_writing(line: Line, key: Str) -> Bool {
  line.gap is some(gap) and gap.key == key and gap.need is :argument | :value(_)
}
