// A bar marks the cursor.
fn moved(marked: Str, motion: Motion) -> Text {
  (before, after) = marked.cut('|')
  var line = Line { before, after: after else panic("no cursor") }
  line.move(motion)
  "{line.before}|{line.after}"
}

expect moved("|ab", :left) == "|ab"
expect moved("ab|", :right) == "ab|"
expect moved("a|b", :start) == "|ab"
expect moved("a|b", :end) == "ab|"
expect moved("show user_id, |x", :word_left) == "show |user_id, x"
expect moved("a|, naïve b", :word_right) == "a, naïve| b"
expect moved("|cafe\u{301}s x", :word_right) == "cafe\u{301}s| x"
expect moved("--|", :word_left) == "|--"

table Glyph | text: Str                | is_letter: Bool {
  ascii     | "a"                      | true
  space     | " "                      | false
  accented  | "é"                      | true
  combined  | "e\u{301}"               | true
  wide      | "語"                     | true
  flag      | "🇳🇴"                     | false
  family    | "👨\u{200d}👩\u{200d}👧" | false
}

type Step = insert(Glyph) | move(Motion) | erase(Motion)

fn model_target(glyphs: [Glyph], cursor: Int, motion: Motion) -> Int {
  var at = cursor
  match motion {
    :left => at = max(at - 1, 0)
    :right => at = min(at + 1, glyphs.size)
    :start => at = 0
    :end => at = glyphs.size
    :word_left => {
      while at > 0 and not glyphs[at - 1].is_letter { at -= 1 }
      while at > 0 and glyphs[at - 1].is_letter { at -= 1 }
    }
    :word_right => {
      while at < glyphs.size and not glyphs[at].is_letter { at += 1 }
      while at < glyphs.size and glyphs[at].is_letter { at += 1 }
    }
  }

  at
}

test "a line is edited as a list of the characters that a person sees" (steps: List<Step>) {
  var line = Line {}, glyphs = List<Glyph>(), cursor = 0
  for step in steps {
    match step {
      :insert(glyph) => {
        line.insert(glyph.text)
        glyphs.insert(cursor, glyph)
        cursor += 1
      }
      :move(motion) => {
        line.move(motion)
        cursor = model_target(glyphs, cursor, motion)
      }
      :erase(motion) => {
        _ = line.erase(motion)
        target = model_target(glyphs, cursor, motion)
        glyphs.remove_range(min(cursor, target), max(cursor, target))
        cursor = min(cursor, target)
      }
    }

    expect line.before == glyphs[..cursor].map(glyph => glyph.text).join("")
    expect line.after == glyphs[cursor..].map(glyph => glyph.text).join("")
  }
}
