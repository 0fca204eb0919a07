import ./name_checks { Spacer, each_name, expect_only, expect_plain_names, names, words_in }
import ./name_map { stretch_size }

test "a file's extension gives its language" {
  expect Language.of_file("src/a.test.TS") is :typescript
  expect Language.of_file(each("Makefile", "a.", "a.c/b", "c")) is :unknown
}

test "numbers aren't names" {
  expect names("x1 = 0xFF + 1e5 + 1_000u8 - _y", :c) == "x1 _y"
  expect names("größe→名前 «a»", :go) == "größe 名前 a"
}

test "in an unknown language every word counts" {
  expect names(`a // b "c" # d`, :unknown) == "a b c d"
}

test "comments and strings are passed over" {
  language = each(Language.c, :csharp, :go, :java, :javascript, :rust)
  expect names("a // no \"\nb /* no\n * no */ c", language) == "a b c"
  expect names(`a "no \" // no \\" b '"' c '\'' d '\u{e9}' e 'é' f`, language) == "a b c d e f"
  expect names("a / b / c", language) == "a b c"
}

test "a string that isn't closed ends with its line, unless that's escaped" {
  expect names("a \"no\nb \"no\\\nno\\\r\nno\" c", :c) == "a b c"
  expect names("a /* no", :c) == "a" and names("a \"no\\", :c) == "a"
}

test "each language's own strings are passed over" {
  expect names(`a L"no" R"(no " no)" 1'000'000 b return"no"`, :c) == "a b return"
  expect names("a @\"no\\\" b \"\"\"no\n\" no\"\"\" c", :csharp) == "a b c"
  expect names("a `no\n\\` b", :go) == "a b"
  expect names("a \"\"\"\nno \" no\"\"\" b", :java) == "a b"
  expect names("a 'no no' `no\nno` b(/no'\\/\"/) c", :javascript) == "a b c"
  expect names("a # no\nb rb'no\\'' '''no\n'no''' c // d", :python) == "a b c d"
  expect names("a \"no\nno\" r#\"no\"no\\\"# b'x' r#b /* /* no */ no */ c", :rust) == "a b c"
  expect names("a `no\"` b // no", :stet) == "a b"
}

test "code inside a string is code" {
  expect names("`no $\{a(\{b: `no $\{c}`})} no \{no} \\$\{no}` d", :javascript) == "a b c d"
  expect names(`f"no {a[b:c]!r:#x} {{no}} {d != e:{g}d}" "{no}" rf'\{{no}}' h`, :python)
    == "a b c d e g h"
  expect names(`$"no {a:no} {{no}}" $@"\{b}\" "{no}" c`, :csharp) == "a b c"
  expect names(`"no {a("no {b}")} \{no}" c`, :stet) == "a b c"
}

test "a Rust lifetime doesn't open a string" {
  expect names("f<'a, 'b>(x: &'a T)", :rust) == "f a b x a T"
}

test "a regular expression takes in a slash between brackets, and its flags" {
  expect names("a(/[^/]+?/, user_name, userName)", :javascript) == "a user_name userName"
  expect names("a(/[/`]/)\nb", :javascript) == "a b"
  expect names("I = /no/i", :javascript) == "I"
}

test "a division isn't taken for a regular expression, nor the other way around" {
  expect names("annual_return / user_name + userName", :javascript)
    == "annual_return user_name userName"
  expect names("total! / a", Language.of_file("a.ts")) == "total a"
  expect names("[\n  // no\n  /no`/,\n  a]", :javascript) == "a"
  expect names("#!/usr/bin/env node\na", :javascript) == "a"
}

test "a C# string can hold quotes" {
  expect names(`$@"no ""{user_name}"" {userName}"`, :csharp) == "user_name userName"
  expect names(`a(@"<no no=""no"">` + "\n" + `no/*.cs", b)`, :csharp) == "a b"
  expect names(`a(""""no """ no"""", b)`, :csharp) == "a b"
  expect names(`$$"""{"no": {{a}} }"""`, :csharp) == "a"
}

test "the rarer literals and comments of C and C++ are passed over" {
  expect names(`a(LR"(C:\)", user_name, userName)`, :c) == "a user_name userName"
  expect names("a(R\"sh(\nls no/*\n)sh\");\nb", :c) == "a b"
  expect names("riff = 'RIFF'", :c) == "riff"
  expect names("// no \\\n no\na", :c) == "a"

  // With no parenthesis to follow, R is a macro.
  expect names(`a(R"no no(", R"no"(b))`, :c) == "a R R b"
}

test "the letters after a number's point aren't a name" {
  expect names("F = 1.f", :c) == "F"
  expect names("J = 1.j + 1.e5", :python) == "J"
}

test "a Python template string holds code, and a named character doesn't" {
  expect names(`t"no {user_name} {userName}"`, :python) == "user_name userName"
  expect names(`f"{sign}\N{DEGREE SIGN}"`, :python) == "sign"
}

table Token | text: Str {
  word      | "a"
  prefix    | "r"
  format    | "f"
  wide      | "é"
  symbol    | "→"
  digit     | "1"
  double    | "\""
  single    | "'"
  backtick  | "`"
  backslash | "\\"
  slash     | "/"
  star      | "*"
  hash      | "#"
  dollar    | "$"
  colon     | ":"
  open      | "\{"
  close     | "}"
  newline   | "\n"
  carriage  | "\r"
  bang      | "!"
  at_sign   | "@"
  paren     | "("
  unparen   | ")"
  bracket   | "["
  unbracket | "]"
  raw       | "R"
  keyword   | "in"
  condition | "if("
  less      | "<"
  greater   | ">"
  include   | "\n#include"
  message   | "#error "
  hex       | "0x"
  point     | "."
  plus      | "+"
  eastern   | "٣"
  triple    | "\"\"\""
  // These two push what follows them into another block of 64 bytes.
  long_word | "a_word_of_about_60_bytes__which_nearly_fills_a_block_0123456"
  long_gap  | "                                                   "
}

test "any text gives names that are where they're said to be, in order" (
  tokens: List<Token>,
  language: Language,
) {
  source = tokens.map(token => token.text).join("")
  var previous_end = 0
  each_name(source, language, (name, at) => {
    expect pieces.is_name(name) and at >= previous_end and source[at..].starts_with(name)
    previous_end = at + name.size
  })
}

test "the lexer finds the plain lexer's names in any text" (parts: [List<Token>; 4]) {
  source = parts.flat_map(tokens => tokens.map(token => token.text)).join("")
  for language in Language.all { expect_plain_names(source, language) }
}

const real_source: [u8] = embed "syntax.stet"

test "the lexer finds the plain lexer's names in real code, whatever language it's taken for" {
  expect_plain_names(real_source.utf8_lossy(), each(Language.all))
}

test "a name, a number or a span can cross from one block to the next, or end with one" {
  text = each("name", "9_n", "/*n*/n", `"\"n"n`, `L"n"`, "né→n", "n".repeat(130))
  for before in 56..=64 { expect_plain_names("{" ".repeat(before)}{text}", :c) }
}

test "a file can have as many names as there's room for" {
  expect_plain_names("a ".repeat(5_000), :c)
  expect_plain_names("{each("a b c   ", "         a b c d")}{" a".repeat(5_000)}", :c)
}

test "a name can cross from one stretch to the next, near the end of a file or far from it" {
  start = " ".repeat(stretch_size - each(0, 1, 60))
  expect_plain_names(
    "{start}{"n".repeat(each(1, 63, 64, 130, 9_000))}{" ".repeat(each(0, 64))}",
    :c,
  )
}

// The plain lexer shares this one's idea of each language, and so its mistakes. The tests from here
// on write valid code by the language's own grammar, and know which names they put in it.

// Text that means something in code, and nothing in most strings.
table Lure   | text: Str {
  word       | "no"
  apostrophe | "'"
  backtick   | "`"
  hash       | "#"
  colon      | ":"
  equals     | "="
  wide       | "é"
}

table InBrackets | text: Str {
  slash          | "/"
  star           | "*"
  quote          | `"`
  backtick       | "`"
  open           | "["
  close          | `\]`
  backslash      | `\\`
  word           | "no"
}

type PatternPart = plain(Lure) | brackets(List<InBrackets>) | slash | bracket | backslash

test "no regular expression has a name in it, or hides one" (
  parts: List<PatternPart>,
  has_flags: Bool,
) {
  texts: List<Text> = parts.map(part => match part {
    :plain(lure) => "{lure.text}"
    :brackets(members) => "[{members.map(member => member.text).join("")}]"
    :slash => `\/`
    :bracket => `\[`
    :backslash => `\\`
  })

  expect_only("", "/^{texts.join("")}/{if has_flags { "gi" } else { "" }}", :javascript)
}

const operator_words = "return typeof case in instanceof new delete void throw else do yield await"

test "a slash after a value divides" (spacers: List<Spacer>) {
  space = spacers.map(spacer => spacer.text).join("")
  var values = "a é 1 1. a() a[0] a++ a-- '' `` /./ a$".words().map(value => "{value}")
  for word in operator_words.words() {
    for start in "a a_ a. a?. a.# $ é".words() { values.push("{start}{word}") }
  }

  for value in values {
    for (file, end) in [("a.js", ""), ("a.ts", ""), ("a.ts", "!")] {
      expect names("{value}{end}{space}/ b / c", Language.of_file(file)) == words_in("{value} b c")
    }
  }
}

test "a slash where a value is due opens a regular expression" (spacers: List<Spacer>) {
  space = spacers.map(spacer => spacer.text).join("")
  signs = "( [ \{ a, a; a= a=> a? a: a&& a|| a+ a- a* a% a^ ~ ! !! [... [...await return!"
  for lead in "{signs} {operator_words}".words().list() + ["", "a\n!", "export default"] {
    for file in ["a.js", "a.ts"] {
      expect names("{lead}{space}/no`/.b\nc", Language.of_file(file)) == words_in("{lead} b c")
    }
  }

  expect names("if(a)!{space}/no`/.b", :javascript) == "if a b"
}

// Parentheses that don't close a statement's head, and other things that one can hold.
table InHead | text: Str                              | names: Str {
  call       | "f(g(a), [b])"                         | "f g a b"
  division   | "(a) / b / c"                          | "a b c"
  string     | `")" + '('`                            | ""
  template   | "`)$\{(a) / b / c}(`"                  | "a b c"
  pattern    | `/\)[(]/`                              | ""
  comment    | "/* ) */ a // if (\n"                  | "a"
  statement  | "(() => \{ if (a) /no`\\)/.test(b) })" | "if a test b"
}

test "a slash after a parenthesis opens a regular expression just if that closes a head" (
  parts: List<InHead>,
  spacers: List<Spacer>,
) {
  space = spacers.map(spacer => spacer.text).join("")
  inside = parts.map(part => "{part.text}, ").join("") + "0"
  expected = parts.map(part => part.names).join(" ")
  language = Language.of_file(each("a.js", "a.ts", "a.tsx"))
  for lead in [
    "if",
    "else if",
    "a;while",
    "do \{} while",
    "for",
    "a$\nif",
    "1.\nif",
    "\u{feff}if",
  ] {
    expect names("{lead}{space}({inside}){space}/no`/.b\nc", language)
      == words_in("{lead} {expected} b c")
  }

  expect names("for {space}await{space}(a of [{inside}]){space}/no`/.b\nc", language)
    == words_in("for await a of {expected} b c")
  for lead in "= f elif if_ if$ $if éif a.if a1.if a$1.for a?.while a.#if await if(a) for(;;)f".words() {
    expect names("{lead.replace(".", ".{space}")}{space}({inside}){space}/ b / c", language)
      == words_in("{lead} {expected} b c")
  }
}

// What a string can hold. Each language has its own way to write these.
type Content = plain(Lure) | quote | backslash | newline | comment | brace | code | braced_code

// `ways` has how to write a quote, a backslash and a newline. `hole` has what goes around code, and
// `braces` what stands for a pair of them.
fn written(contents: [Content], ways: [Str; 3], braces: (Str, Str), hole: (Str, Str)?) -> Text {
  code = if hole is some((open, close)) { "{open}a:no{close}" } else { "" }
  texts: List<Text> = contents.map(content => match content {
    :plain(lure) => "{lure.text}"
    :quote => ways[0]
    :backslash => ways[1]
    :newline => ways[2]
    :comment => "/*"
    :brace => "{braces.0}no{braces.1}"
    :code => code
    :braced_code => "{braces.0}{code}{braces.1}"
  })

  texts.join("")
}

fn interpolated(contents: [Content]) -> Text {
  "a ".repeat(contents.count(content => content is :code | :braced_code))
}

test "a C# verbatim string has just the names that are interpolated" (contents: List<Content>) {
  ways: [Str; 3] = [`""`, `\`, "\n"]
  expect_only("", "@\"{written(contents, ways, (`{`, `}`), none)}\"", :csharp)
  inside = written(contents, ways, (`{{`, `}}`), (`{`, `}`))
  expect_only(interpolated(contents), "{each("$@", "@$")}\"{inside}\"", :csharp)
}

test "a C# raw string has just the names that are interpolated" (contents: List<Content>) {
  (quotes, dollars) = (`"`.repeat(each(3, 4, 9)), each(0..=3))
  (open, close) = (`{`.repeat(dollars), `}`.repeat(dollars))
  inside = written(
    contents,
    ["{quotes[1..]} ", `\`, "\n"],
    if dollars == 0 { (`{`, `}`) } else { (open[1..], close[1..]) },
    if dollars == 0 { none } else { (open[..], close[..]) },
  )

  expected = if dollars == 0 { "" } else { interpolated(contents) }
  expect_only(expected, "{"$".repeat(dollars)}{quotes}\n{inside}\n{quotes}", :csharp)
}

test "no C++ raw string has a name in it, or hides one" (contents: List<Content>) {
  for prefix in "R LR uR UR u8R".words() {
    for delimiter in ["", "json", "~*~", "sixteen_letters_"] {
      inside = written(contents, [`) ")other"`, `\`, "\n"], ("(", "){delimiter} "), none)
      expect_only("", "{prefix}\"{delimiter}({inside}){delimiter}\"", :c)
    }
  }
}

test "no C character constant or line comment has a name in it, or hides one" (
  contents: List<Content>,
) {
  inside = written(contents, [`"`, `\\ `, each("\\\n", "\\\r\n")], (`{`, `}`), none)
  expect_only("", "{each("", "L")}'x{inside.replace("'", `\'`)}'", :c)
  expect_only("", "//{inside}\n", :c)
}

test "no number has a name in it" {
  (language, suffixes) = each(
    (Language.c, "f F L _km"),
    (Language.go, "i"),
    (Language.java, "f D"),
    (Language.javascript, ""),
    (Language.typescript, ""),
    (Language.python, "j J"),
  )

  start = each("1", "10.", "1.5", ".5") + each("", "e5", "E5", "e-5", "E+5")
  for suffix in suffixes.words().list() + [""] { expect_only("", start + suffix, language) }
}

test "no number in hexadecimal has a name in it" {
  expect_only("", each("0xFF", "0x1.fp3", "0x1.p-3", "0xc.9Ap+1"), each(Language.c, :go, :java))
  expect_only("", each("0xFF'FF", "0xa'b'c", "0x1.f'fp3"), :c)
}

table HexDigit | text: Str {
  decimal      | "1"
  small        | "a"
  exponent     | "e"
  capital      | "F"
}

test "no hexadecimal fraction has a name in it" (whole: List<HexDigit>, fraction: List<HexDigit>) {
  if whole.is_empty() and fraction.is_empty() { return }
  (language, separator) = each((Language.c, "'"), (Language.go, "_"), (Language.java, "_"))
  for between in ["", separator] {
    digits = [whole, fraction].map(side => side.map(digit => digit.text).join(between)).join(".")
    for number in ["0x{digits}p3", "0X{digits}P-3f"] { expect_only("", number, language) }
  }
}

test "a whole hexadecimal number hides no name after it" {
  expect_only("bp3", "0xa.bp3", each(Language.csharp, :javascript, :python, :rust, :stet))
  expect_only("bp3", "0xa...bp3", each(Language.all))
  expect_only("x0xa bp3", "x0xa.bp3", each(Language.all))
}

test "a raw name in Rust is the name alone, wherever it is" {
  name = each("type", "r", "b", "br", "_a", "été")
  code = each("@", "a.@", "@::@", "&'@ T", "r(@)", "@!(r #a)", "#@")
  expect_only(words_in(code.replace("@", name)), code.replace("@", "r#{name}"), :rust)
}

test "an r before a hash is a name anywhere else" {
  expect_only("r a", "r#a", each(Language.c, :javascript, :unknown))
  expect_only("ar a r a", "ar#a r#[a]", :rust)
}

test "no number hides the name of a method or a field" {
  expect_only(
    "to",
    each("1..to", "1.5.to", "0xF1.to", "1e5.to"),
    each(Language.javascript, :python),
  )
  expect_only("e", each("1.e()", "0..e", "().0.e"), each(Language.csharp, :rust, :stet))
  expect_only("a1 e", "a1.e", each(Language.all))
}

test "a Python string has just the names that are interpolated" (contents: List<Content>) {
  for prefix in "u R b Br rB f F fr Rf t T tR rt".words().list() + [""] {
    letters = prefix.lower_ascii()
    has_code = letters.has('f') or letters.has('t')
    backslash = if letters.has('r') { `\N` } else { `\N{EM DASH}\\N` }
    ways: [Str; 3] = [`\"`, backslash, "\\\n"]
    inside = if has_code {
      written(contents, ways, (`{{`, `}}`), (`{`, `}`))
    } else {
      written(contents, ways, (`{`, `}`), none)
    }

    for quote in [`"`, `"""`, "'", "'''"] {
      literal = "{prefix}{quote}{inside.replace("'", `\'`)}{quote}"
      expect_only(if has_code { interpolated(contents) } else { "" }, literal, :python)
    }
  }
}

// Text in a Stet string: as it is, as it's written between quotes, and the names that it then has.
table InStet | raw: Str | quoted: Str               | names: Str {
  word       | "no"     | "no"                      | ""
  space      | " "      | " "                       | ""
  tab        | "\t"     | "\t"                      | ""
  backtick   | "`"      | "`"                       | ""
  backticks  | "``"     | "``"                      | ""
  quote      | `"`      | `\"`                      | ""
  quotes     | `"""`    | `\"\"\"`                  | ""
  apostrophe | "'"      | "'"                       | ""
  backslash  | `\`      | `\\`                      | ""
  coded      | `\u{b}`  | `\u{b}\u{FEFF}`           | ""
  escapes    | `\n`     | `\n\r\t\0\'\}\xab`        | ""
  not_coded  | `\\u{a}` | `\\u{a}`                  | "a"
  comment    | "//"     | "//"                      | ""
  braces     | `{no}`   | `\{no}`                   | ""
  code       | `{`      | `{a}`                     | "a"
  nested     | `}`      | ```{b("{c}", ``}`"``)}``` | "b c"
}

fn names_among(parts: [InStet]) -> Text { parts.map(part => part.names).join(" ") }

test "a Stet string on one line has just the names that are interpolated" (parts: List<InStet>) {
  expect_only(names_among(parts), "\"{parts.map(part => part.quoted).join("")}\"", :stet)

  // Any run of backticks that the text doesn't have can go around it.
  inside = " {parts.map(part => part.raw).join("")}\\"
  runs = inside.bytes.split_where(byte => byte != '`').map(run => run.size)
  for count in 1..=5 {
    ticks = "`".repeat(count)
    if not runs.has(count) { expect_only("", "{ticks}{inside}{ticks}", :stet) }
  }
}

test "a Stet string on several lines has just the names that are interpolated" (
  lines: List<List<InStet>>,
) {
  (quote, line_end, indent) = (each("`", `"""`), each("\n", "\r\n"), each("", "  ", "\t"))
  var literal = "{quote}{line_end}", expected = ""
  for parts in lines {
    line = if quote == "`" {
      parts.map(part => part.raw).join("")
    } else {
      parts.map(part => if part is :quote | :quotes { part.raw } else { part.quoted }).join("")
    }

    // A line that started with the quote would close the string.
    lead = if line.trim_start().starts_with(quote) { "no" } else { "" }
    literal.add("{indent}{lead}{line}{line_end}")
    if quote != "`" { expected.add(" {names_among(parts)}") }
  }

  expect_only(expected, "{literal}{indent}{quote}", :stet)
}

test "a slip in a Stet string's opening doesn't hide the rest of the file" {
  quote = each("`", `"""`)
  expect_only("", "{quote} \n  no\n  {quote}\n", :stet)
  expect_only("", "``\n", :stet)
}

test "a word straight after a string is a name, unless it's one of the language's suffixes" {
  (language, suffixes, literals) = each(
    (Language.c, "s sv", `"" "no" L"no" u"no" U"no" u8"no" R"(no)" LR"x(no)x" u8R"(no)"`),
    (Language.csharp, "u8 U8", `"" "no" @"no""" """no""" """"no"""" $"{1}" $@"no" $$"""no"""`),
    (Language.c, "", `'n' L'n' /*no*/ ("no")`),
    (Language.csharp, "", `'n' /*no*/ ("no")`),
    (Language.java, "", `"no"`),
    (Language.python, "", `"no"`),
  )

  for literal in literals.words() {
    for word in "s sv u8 U8 S SV svn s1 s_ sé _s u u80 u8é PRIu64".words() {
      expect_only(if suffixes.words().has(word) { "" } else { word }, "{literal}{word}", language)
      expect_only(word, "{literal} {word}", language)
    }
  }
}

test "a suffix only follows a string's close, and another string can follow it" {
  expect_only("s", "\"no\ns", :c)
  expect_only("u8", `$"{u8}"`, :csharp)
  expect_only("size", `"no"s"no"sv.size()`, :c)
}

test "a slash in the text of JSX hides no name" {
  (text, close) =
    (each("50% /", "+/-", "Sign in /", "Path: /"), each("</p>", "</>", "</A.B1>", "\n</p>"))
  source = "<p>{text} \{a}{close}; b"
  is_closed = close.ends_with("</p>")
  expect names(source, :javascript) == if is_closed { "p a p b" } else { words_in(source) }
  expect_plain_names(source, :javascript)
}

test "a regular expression can look like a closing tag" {
  expect_only("", each("/</", "/</g", "/[</>]/", `/<\/p>/`), :javascript)
}
