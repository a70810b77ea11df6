// Lays text out as the lines of a playscript.
import unicode/wrapping
import ./feelings { Face, extreme_spirits, face_of, max_spirits }
import ./mask { Mask, Muse }

const width = 78

// Wraps the text, with the label before its first line and the others indented to match.
pub fn hanging(label: Str, text: Str) -> List<Text> {
  var rows = wrapping.at_spaces(text, F64(width - label.size), word => F64(word.char_count()))
  for at, edit row in rows {
    row = (if at == 0 { copy label } else { " ".repeat(label.size) }) + row
  }

  rows
}

pub fn paragraph(text: Str) -> List<Text> { hanging("", text) }

pub fn direction(text: Str) -> List<Text> { paragraph("[{text}]") }

pub fn speech(muse: Muse, text: Str) -> List<Text> {
  hanging("{muse.title.upper_ascii()}:".pad_end(9), text)
}

table drawing(face: Face) -> Str {
  :weeping  => "(T_T)"
  :downcast => "(._.)"
  :wavering => "(o_o)"
  :smiling  => "(^_^)"
  :laughing => "(^O^)"
}

// The mask's face, and an @ for where it stands between tears and laughter.
pub fn gauge(mask: Mask) -> Text {
  var scale = ""
  for spirits in -max_spirits..=max_spirits {
    scale.add(
      if spirits == mask.spirits {
        "@"
      } else if spirits.abs() >= extreme_spirits {
        "="
      } else {
        "."
      }
    )
  }

  face = face_of(mask.spirits)
  "  {mask.muse.title.pad_end(7)} {drawing(face)} {face.name.pad_end(8)}  tears {scale} laughter"
}

expect speech(:comedy, "ha ".repeat(24)) == ["COMEDY:  " + "ha ".repeat(22) + "ha", "         ha"]
