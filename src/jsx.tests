// These tests write JSX by its grammar, and know which names they put in it, and where.
import ./name_checks { Spacer, each_name, expect_names, expect_only, expect_plain_names, words_in }
import ./syntax { Language }

// Text that would mean something in code. Strictly, JSX forbids the last three.
table Prose  | text: Str {
  word       | "No"
  wide       | "né→"
  apostrophe | "'"
  quote      | `"`
  backtick   | "`"
  comment    | "/*"
  link       | "no://"
  slash      | "= /"
  backslash  | `\`
  dollar     | "$"
  paren      | "("
  condition  | " if ("
  newline    | "\r\n"
  less       | " < no, "
  greater    | "->"
  brace      | "}"
}

type Action =
  | prose(Prose)
  | open(Tag, List<Attribute>)
  | empty(Tag, List<Attribute>)
  | open_in_code(Wrapper, Tag)
  | code(Code)
  | close

table Tag   | name: Str {
  fragment  | ""
  plain     | "p"
  component | "T"
  member    | "Élan.B1"
  custom    | "x:my-for"
  dollar    | "$a"
}

type Attribute =
  | flag
  | double_quoted(Prose)
  | single_quoted(Prose)
  | code(Code)
  | spread
  | element
  | space(Spacer)

table Code  | text: Str                  | names: Str {
  nothing   | ""                         | ""
  comment   | "/* } */ // </p>\n"        | ""
  object    | `{a: "}", b: '</p>'}`      | "a b"
  less      | "a <b && c> d"             | "a b c d"
  slashes   | "/[}<]/.b / c / d"         | "b c d"
  template  | "`<p>$\{a}}`"              | "a"
  generic   | "<T,>(a) => '\{'"          | "T a"
  extending | "<T extends U>(a) => '\{'" | "T extends U a"
}

// Code around an element. All of its words are names.
table Wrapper | open: Str      | close: Str {
  braces      | `{`            | `}`
  mapping     | `{a.map(b => ` | `)}`
  template    | "\{`$\{"       | "}`}"
  attribute   | `<A b={c && `  | `} d />`
}

// `closers` has what will end each open element, and then the code around it.
data Writer { source: Text = "", names: List<(Text, Size)> = [], closers: List<Text> = [] }

// `names` has those of the text's words that are names.
fn Writer.add(edit self, text: Str, names: Str) {
  var at = 0
  for name in names.words() {
    at += text[at..].find_bytes(name) else panic("the names are in the text, in order")
    @names.push((name, @source.size + at))
    at += name.size
  }

  @source.add(text)
}

fn Writer.add_code(edit self, code: Str) { @add(code, words_in(code)) }

fn Writer.start_tag(edit self, tag: Tag, attributes: [Attribute]) {
  @add_code("<{tag.name}")
  if tag is :fragment { return }
  for attribute in attributes {
    match attribute {
      :flag => @add_code(" aria-busy")
      :double_quoted(prose) => @add(" a=\"no{prose.text.replace(`"`, "")}\"", "a")
      :single_quoted(prose) => @add(" a = '\{{prose.text.replace("'", "")}no'", "a")
      :code(code) => @add(" z=\{{code.text}}", "z {code.names}")
      :spread => @add_code(` {...a}`)
      :element => @add(" a=<b>'</b>", "a b b")
      :space(spacer) => @add(spacer.text, "")
    }
  }
}

fn Writer.open(edit self, tag: Tag, attributes: [Attribute], then: Str) {
  @start_tag(tag, attributes)
  @add_code(">")
  @closers.push("</{tag.name}>{then}")
}

fn Writer.close(edit self) { @add_code(@closers.remove(@closers.size - 1)) }

fn Writer.write(edit self, action: Action) {
  match action {
    :prose(prose) => @add(prose.text, "")
    :open(tag, attributes) => @open(tag, attributes, "")
    :empty(tag, attributes) => {
      @start_tag(tag, attributes)
      @add_code(if tag is :fragment { "></>" } else { "/>" })
    }
    :open_in_code(wrapper, tag) => {
      @add_code(wrapper.open)
      @open(tag, [], wrapper.close)
    }
    :code(code) => @add("\{{code.text}}", code.names)
    :close => if @closers.size > 1 { @close() }
  }
}

test "an element has just the names in its tags and its code, where they were written" (
  tag: Tag,
  attributes: List<Attribute>,
  actions: List<Action>,
) {
  var writer = Writer {}
  writer.add_code("before = ")
  writer.open(tag, attributes, " / after / 2\nbelow")
  for action in actions { writer.write(action) }
  while not writer.closers.is_empty() { writer.close() }

  // To TypeScript, `<T>(…}` can only be a method's signature.
  may_be_signature = actions.has(:prose(:paren)) and actions.has(:prose(:brace))
  for extension in "js jsx mjs cjs tsx".words() {
    if extension == "tsx" and may_be_signature { continue }
    var found = List<(Text, Size)>()
    each_name(
      writer.source,
      Language.of_file("a.{extension}"),
      (name, at) => found.push((name, at)),
    )
    expect found == writer.names
  }

  expect_plain_names(writer.source, Language.of_file("a.tsx"))
}

test "an element can start wherever a value can" {
  signs = "( [ \{ a, a; a= a=> a? a: a&& a|| a?? a+ a/ a> a< ! [... \{} if(a) while(a) \u{feff}"
  words = "return yield await case else do typeof void default of in extends"
  for lead in "{signs} {words}".words().list() + ["", "let a\n", "import ''\n"] {
    for spacer in Spacer.all {
      for file in ["a.js", "a.tsx"] {
        expect_names("{lead}{spacer.text}<p>No`</p>; b", file, "{lead} p p b")
      }
    }
  }
}

test "blanks and comments can come between any two parts of a tag" {
  source = "<~a~b~=~'no'~><~>No`<~c~/~><~/~><~/~a~>; d".replace("~", each(Spacer.all).text)
  expect_names(source, each("a.js", "a.tsx"), "a b c a d")
}

test "a tag can have type arguments" {
  (types, inside) = each(
    ("A", "A"),
    ("A<B<C>>[], D | 1", "A B C D"),
    ("(a: A) => B", "a A B"),
    (`{ a: A; b?: B }`, "a A b B"),
    ("'no>\\'' | `no>$\{A}`", "A"),
    ("<T>(a: T) => T", "T a T T"),
  )

  expect_only("L {inside} e L", "<L<{types}> e='\\'>No`</L>", Language.of_file("a.tsx"))
}

test "comparisons and type parameters stay code, whatever is around them" {
  code = each(
    "a <T> b",
    "a < T && b > c",
    "f(a) <T> b",
    "a++ <T> b",
    "a! <T> b",
    "a <<T> b",
    "a\n< T && b > c",
    "f<T>(a)",
    "Array.of<T>(a)",
    "<T,>(a) => a",
    "<T, U>(a) => a",
    "<T extends U>(a) => a",
    "<t extends U>(a) => a",
    `<T extends { a: A }>(a: T) => a`,
    "<T extends A<B>>(a) => a",
    "<const T extends U>(a) => a",
    "async <T = U>(a) => a",
    `<T = {}>(a) => a`,
    "(f: <T>(b: A<T>) => T) => f",
    "a as new <T>(b: T) => T",
    `a as { <T>(b: T): T; c?<T>(): T }`,
    `class { *<T>(a: T) {} delete<T>(a: T) {} }`,
  )

  (after, after_names) = each(("", ""), ("'</T></t></const>'", ""), ("<T>(No`)</T>", "T T"))
  expect_names("x = {code}; {after}; z", "a.tsx", "x {code} {after_names} z")
  expect_names("<p>'\{{code}, '\{', {after}}`</p>; z", "a.tsx", "p {code} {after_names} p z")
}

test "the text of JSX can look like a function" {
  (tag, file) = each(("T", "a.js"), ("code", "a.tsx"), ("", "a.tsx"), ("T a", "a.tsx"))
  name = tag.cut(' ').0
  expect_names("<{tag}>(no) => no }</{name}>; b", file, "{tag} {name} b")
}

test "a TypeScript file that doesn't end in .tsx has no JSX" {
  expect_names("a = <T>b; c = '</T>'", each("a.ts", "a.mts", "a.cts"), "a T b c")
}

test "an element that's never closed is read as code" {
  file = each("a.js", "a.tsx")
  expect_names("a = <b><i>No`</i> C <i>D</i>; e", file, "a b i i C i D i e")
  expect_names("a = <b>C<br>D</b>; e = <b>No`</b>", file, "a b C br D b e b b")
  expect_names("<p>No`\{a = <b>C}No'</p>; d", file, "p a b C p d")
  expect_names("a = <b c=\"no\nd", file, "a b c d")
  expect_names("a = <b c=\{d // no\ne", file, "a b c d e")
}

table Scrap | text: Str {
  open      | "<a>"
  close     | "</a>"
  generic   | "=<T>("
  end       | "</T>"
  start     | "<a "
  empty     | "/>"
  attribute | "b="
  less      | "<"
  greater   | ">"
  arrow     | "=>"
  brace     | `{`
  unbrace   | `}`
  quote     | "'"
  template  | "`$\{"
  backtick  | "`"
  comment   | "/*c*/"
  slash     | "/"
  condition | "if("
  unparen   | ")"
  extending | " extends "
  wide      | "é→٣"
  newline   | "\n"
}

test "the lexer finds the plain lexer's names in any scraps of JSX" (parts: [List<Scrap>; 3]) {
  texts = parts.map(scraps => scraps.map(scrap => scrap.text).join(""))
  (first, second, third) = (texts[0], texts[1], texts[2])
  for source in ["{first};<a>{second}</a>{third}", "<a b=\{{first}} {second}>\{{third}}'</a>z"] {
    for language in [Language.javascript, :tsx] { expect_plain_names(source, language) }
  }
}
