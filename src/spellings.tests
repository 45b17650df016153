import json
import ./letters

test "no character of a usable line has to be escaped in JSON" {
  set_time_limit(120s)
  for code in 0..0x11_0000 {
    char = Char.of(u32(code)) else continue
    spelling = "{char}"
    if letters.of_spelling(spelling) is not none {
      expect line_of([spelling]) == spelling and json.encode(spelling) == "\"{spelling}\""
    }
  }
}
