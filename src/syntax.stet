// What each language's comments and strings look like. That's all it takes to tell names from
// prose.

pub table Language | extensions: Str {
  c                | "c h cc cpp cxx c++ hh hpp hxx h++ inl ipp tcc tpp cppm ixx"
  csharp           | "cs csx"
  go               | "go"
  java             | "java"
  javascript       | "js jsx mjs cjs"
  typescript       | "ts mts cts"
  tsx              | "tsx"
  python           | "py pyi pyw"
  rust             | "rs"
  stet             | "stet tests"
  // Every word counts as a name.
  unknown          | ""
}

const by_extension: Map<Text, Language> = Map.of_pairs(
  Language.all.flat_map(language => language.extensions.words().map(word => ("{word}", language)))
)

pub fn Language.of_file(path: Str) -> Language {
  (_, some(extension)) = path.cut_last('.') else return :unknown
  by_extension.get(extension.lower_ascii()) else :unknown
}

// Languages that can't be read, by their extensions.
pub type OtherLanguage = dart | kt | lua | php | rb | scala | svelte | swift | vue

pub fn OtherLanguage.of_file(path: Str) -> OtherLanguage? {
  OtherLanguage.from_name((try path.cut_last('.').1).lower_ascii())
}

pub const ascii_in_name =
  ascii_set_where(byte => byte.is_letter() or byte.is_digit() or byte == '_')

pub const blanks = ascii_set(" \t\r\n")

pub type Extent =
  // If it's any longer, its opening is only punctuation, as in a Rust lifetime.
  | one_char
  // If it isn't closed, it ends with its line.
  | one_line
  // A regular expression. It only opens where a value is due, and elsewhere its slash divides.
  | pattern
  | many_lines
  // It only opens at the end of a line, and only closes at the start of one, after any indentation.
  | whole_lines
  | nesting

// How code is put inside a string. With a format, the code ends at a colon. In `formatted`, {{ is
// only a brace.
pub table Interpolation | open: Str | has_format: Bool {
  braces                | "\{"      | false
  dollar_braces         | "$\{"     | false
  formatted             | "\{"      | true
  two_braces            | `{{`      | true
  three_braces          | `{{{`     | true
}

// What a backslash does in a span.
pub type Escapes =
  | no_escapes
  // The character after it is only text.
  | backslash
  // The same, and the brace in \N{EM DASH} opens no code.
  | named_characters
  // The same as `backslash`, and the brace in \u{feff} opens no code.
  | coded_characters

// What it takes to close a span.
pub type Closing =
  | first_close
  // A close that's written twice is only text.
  | undoubled
  // It can open with more quotes than usual, and closes with as many.
  | as_many_quotes
  // It opens with a run of backticks, and a longer or shorter run doesn't close it.
  | same_run
  // It has a word of its own at each end, as in R"sql(…)sql".
  | delimiter

// This byte isn't in any UTF-8 text, so it stands in for one that a search has no need of.
pub const unused: u8 = 0xff

// The places inside a span that need a closer look: where its close may start, or any of three
// other bytes. The byte after `close` has to equal `then` once the bits of `ignored` are set in it.
pub data Stops { close: u8, then: u8, ignored: u8, escape: u8, line_end: u8, opening: u8 }

// A comment, a string or some other stretch of text whose words aren't names.
pub data Span {
  open: Text,
  close: Text,
  extent: Extent,
  escapes: Escapes,
  closing: Closing = :first_close,
  is_comment: Bool = false,
  interpolation: Interpolation? = none,
  // A word that's one of these is part of the span if it comes straight after the close.
  suffixes: List<Text> = [],
  stops: Stops,
}

pub data Syntax {
  // The first one that matches wins, so longer openings come first.
  spans: List<Span>,
  // These open with a name that runs into a quote, as in r"…".
  prefixed_spans: List<Span> = [],
  // Whether an apostrophe can come inside a number, as in 1'000, where it opens nothing.
  has_digit_separator: Bool = false,
  fraction: Fraction = :digits,
  // Whether it matters where the head of an `if`, `while` or `for` ends, as a pattern can follow.
  has_heads: Bool = false,
  // Whether a name can be written as r#type.
  has_raw_names: Bool = false,
  has_jsx: Bool = false,
  has_directives: Bool = false,
}

// Which letters are still part of a number straight after its point. Others start a name, as in
// 1.max(n). With `any_letter`, a point can also follow a hexadecimal digit, as in 0xa.bp3.
pub type Fraction = digits | exponent_or_imaginary | any_letter

pub table can_start(fraction: Fraction, byte: u8) -> Bool {
  :exponent_or_imaginary | 'e' or 'E' or 'j' or 'J'      => true
  :any_letter            | 'a'..='z' or 'A'..='Z' or '_' => true
  _                      | _                             => false
}

const syntaxes: List<Syntax> = Language.all.map(language => describe(language))

pub fn of(language: Language) -> read Syntax { syntaxes[Int(language)] }

fn span(open: Str, close: Str, extent: Extent, escapes: Escapes) -> Span {
  stops = Stops {
    close: close[0],
    then: close.get(1) else 0xff,
    ignored: if close.size > 1 { 0 } else { 0xff },
    escape: if escapes is :no_escapes { unused } else { '\\' },
    line_end: if extent is :one_char | :one_line { '\n' } else { unused },
    opening: if extent is :nesting { open[0] } else { unused },
  }

  Span { open, close, extent, escapes, stops }
}

fn raw(
  open: Str,
  close: Str,
  closing: Closing = :first_close,
  extent: Extent = :many_lines,
) -> Span {
  Span { ..span(open, close, extent, :no_escapes), closing }
}

fn comment(
  open: Str,
  close: Str,
  extent: Extent = :many_lines,
  escapes: Escapes = :no_escapes,
) -> Span {
  Span { ..span(open, close, extent, escapes), is_comment: true }
}

fn quoted(quote: Str, extent: Extent, prefix: Str = "") -> Span {
  span("{prefix}{quote}", quote, extent, :backslash)
}

fn Span.interpolating(self, style: Interpolation) -> Span {
  require @extent is not :nesting

  Span { ..self, interpolation: style, stops: Stops { ..@stops, opening: style.open[0] } }
}

fn Span.with_suffixes(self, suffixes: [Text]) -> Span { Span { ..self, suffixes } }

fn describe(language: Language) -> Syntax {
  line_comment = comment("//", "\n")
  block_comment = comment("/*", "*/")
  char = quoted("'", :one_char)
  string = quoted(`"`, :one_line)
  text_block = quoted(`"""`, :many_lines)
  match language {
    :c => Syntax {
      spans: [
        comment("//", "\n", escapes: :backslash),
        block_comment,
        string.with_suffixes(c_suffixes),
        quoted("'", :one_line),
      ],
      prefixed_spans: c_strings(),
      has_digit_separator: true,
      fraction: :any_letter,
      has_directives: true,
    }
    :csharp => Syntax {
      spans: [line_comment, block_comment, char] + csharp_strings(),
      has_directives: true,
    }
    :go => Syntax {
      spans: [line_comment, block_comment, string, char, raw("`", "`")],
      fraction: :any_letter,
    }
    :java => Syntax {
      spans: [line_comment, block_comment, text_block, string, char],
      fraction: :any_letter,
    }
    :javascript | :typescript | :tsx => Syntax {
      spans: [
        comment("#!", "\n"),
        line_comment,
        block_comment,
        quoted("/", :pattern),
        string,
        quoted("'", :one_line),
        quoted("`", :many_lines).interpolating(:dollar_braces),
      ],
      fraction: :exponent_or_imaginary,
      has_heads: true,
      has_jsx: language is not :typescript,
    }
    :python => Syntax {
      spans: python_strings("") + [comment("#", "\n")],
      prefixed_spans: python_prefixes.words().list().flat_map(prefix => python_strings(prefix)),
      fraction: :exponent_or_imaginary,
    }
    :rust => Syntax {
      spans: [line_comment, comment("/*", "*/", :nesting), quoted(`"`, :many_lines), char],
      prefixed_spans: rust_strings(),
      has_raw_names: true,
    }
    // Stet refuses a string that goes on past its line if anything follows its opening, even a
    // space. It's still read to its close, which could otherwise open another and hide the rest.
    :stet => Syntax {
      spans: [
        line_comment,
        stet_string(`"""`, :whole_lines),
        stet_string(`"""`, :many_lines),
        stet_string(`"`, :one_line),
        char,
        raw("`", "`", extent: :whole_lines),
        raw("``", "``", :same_run, :one_line),
        raw("`", "`", :same_run),
      ],
    }
    :unknown => Syntax { spans: [] }
  }
}

const c_suffixes: List<Text> = ["s", "sv"]

fn c_strings() -> List<Span> {
  var spans: List<Span> = [raw(`R"`, ")", :delimiter).with_suffixes(c_suffixes)]
  for prefix in "L u U u8".words() {
    spans.push(quoted(`"`, :one_line, prefix).with_suffixes(c_suffixes))
    spans.push(quoted("'", :one_line, prefix))
    spans.push(raw("{prefix}R\"", ")", :delimiter).with_suffixes(c_suffixes))
  }

  spans
}

fn csharp_strings() -> List<Span> {
  spans: List<Span> = [
    raw(`"""`, `"""`, :as_many_quotes),
    quoted(`"`, :one_line),
    raw(`$"""`, `"""`, :as_many_quotes).interpolating(:formatted),
    raw(`$$"""`, `"""`, :as_many_quotes).interpolating(:two_braces),
    raw(`$$$"""`, `"""`, :as_many_quotes).interpolating(:three_braces),
    quoted(`"`, :one_line, "$").interpolating(:formatted),
    raw(`@"`, `"`, :undoubled),
    raw(`$@"`, `"`, :undoubled).interpolating(:formatted),
    raw(`@$"`, `"`, :undoubled).interpolating(:formatted),
  ]

  spans.map(span => span.with_suffixes(["u8", "U8"]))
}

const python_prefixes =
  "r R b B u U f F t T rb br Rb bR RB BR rB Br rf fr Rf fR RF FR rF Fr rt tr Rt tR RT TR rT Tr"

// Even in a raw string, a backslash keeps the quote after it from ending the string.
fn python_strings(prefix: Str) -> List<Span> {
  spans: List<Span> = [
    quoted(`"""`, :many_lines, prefix),
    quoted("'''", :many_lines, prefix),
    quoted(`"`, :one_line, prefix),
    quoted("'", :one_line, prefix),
  ]

  letters = prefix.lower_ascii()
  if not (letters.has('f') or letters.has('t')) { return spans }
  escapes: Escapes = if letters.has('r') { :backslash } else { :named_characters }
  spans.map(span => Span { ..span.interpolating(:formatted), escapes })
}

fn rust_strings() -> List<Span> {
  var spans: List<Span> = [
    quoted(`"`, :many_lines, "b"),
    quoted(`"`, :many_lines, "c"),
    quoted("'", :one_char, "b"),
  ]

  for prefix in "r br cr".words() {
    for count in 0..=6 {
      hashes = "#".repeat(count)
      spans.push(raw("{prefix}{hashes}\"", "\"{hashes}"))
    }
  }

  spans
}

fn stet_string(quote: Str, extent: Extent) -> Span {
  span(quote, quote, extent, :coded_characters).interpolating(:braces)
}
