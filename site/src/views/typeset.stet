// Draws words and mathematics. A variable takes the color of its role, if it has one here.
import ../logic/formula { Formula }
import ../logic/wording { Phrase, worded }
import ../notation/glyphs { Glyphs, glyphs }
import ../outline/lines { Known }

// Mathematics up to this many characters is kept on one line.
const longest_unbroken = 20

pub view Words(phrase: Phrase, known: List<Known> = []) {
  for at, span in phrase key at {
    match span.tone {
      :prose => "{span.text}"
      :logic => <span class="logic">{span.text}</span>
      :label => <strong>{span.text}</strong>
      :unread => <span class="unread"><Math text={span.text} known={known}/></span>
      :math => <Math text={span.text} known={known}/>
    }
  }
}

pub view Sentence(formula: Formula, known: List<Known> = []) {
  <Words phrase={worded(formula)} known={known}/>
}

pub view Math(text: Text, known: List<Known> = []) {
  <span class.is-short={text.char_count() <= longest_unbroken}>
    for at, part in glyphs(text) key at {
      match part.level {
        :normal => <Symbol part={part} known={known}/>
        :lowered => <sub><Symbol part={part} known={known}/></sub>
        :raised => <sup><Symbol part={part} known={known}/></sup>
      }
    }
  </span>
}

view Symbol(part: Glyphs, known: List<Known>) {
  if part.is_name {
    <var data-role={known.first_where(it => it.name == part.text)?.role}>{part.text}</var>
  } else {
    {part.text}
  }
}
