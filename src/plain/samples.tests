// Generated names and rules that reach what the model's don't: other scripts, and sizes on both
// sides of each limit in the fast code.

pub table Part | text: Str {
  small        | "ks"
  title        | "Ks"
  upper        | "KS"
  kelvin       | "\u{212a}s"
  letter       | "A"
  underscore   | "_"
  digit        | "2"
  eight        | "Eightish"
  nine         | "underline"
  cap          | "Cap"
  accented     | "é"
  caseless     | "密"
  accent       | "\u{301}"
  long         | "_a_name_of_about_28_bytes_x"
}

pub type Parts = List<Part> where 1 <= it.size <= 4

pub fn spelled(parts: Parts) -> Text {
  text = parts.map(part => part.text).join("")
  if text.starts_with("2") { "_{text}" } else { text }
}

pub table Rule | text: Str {
  expands      | "word KS = eightish"
  two_words    | "word eightish = ks É"
  long_piece   | "word Underline = cap"
  silences     | "word a ="
  speaks_line  | "word _ = underscore"
  quiets_line  | "exact _ ="
  accent       | "word É = 2"
  exact        | "exact Ks = cap ks"
  exact_kelvin | "exact \u{212a}s = a"
  renames      | "name ks = a"
  renames_long | "name _a_name_of_about_28_bytes_x = ks"
  quiets_name  | "name A ="
  own_cap      | "marker cap = ÉLEVÉ"
  own_line     | "marker underscore = bar"
  own_variant  | "marker variant = take"
}

pub fn rules_text(rules: [Rule]) -> Text { rules.map(rule => "{rule.text}\n").join("") }
