// These tests write directives by their grammar, and know which names they put in them.
import ./name_checks { expect_names }

// Text that would mean something in code.
table Prose  | text: Str {
  word       | "No"
  wide       | "né→"
  space      | " "
  apostrophe | "'"
  quote      | `"`
  raw        | `@" R"(`
  comment    | "/* "
  link       | "no://"
  backslash  | `\.`
  hash       | "#if "
  less       | "<"
}

// What can come before a directive.
table Lead   | text: Str        | names: Str {
  nothing    | ""               | ""
  order_mark | "\u{feff}"       | ""
  code       | "a;\r\n"         | "a"
  comment    | "a // no\n"      | "a"
  block      | "/* no */\n"     | ""
  page       | "a\n\u{c}"       | "a"
  directive  | "#warning no'\n" | "warning"
}

table Blank | text: Str {
  nothing   | ""
  spaces    | "  "
  tab       | "\t"
}

data Layout { lead: Lead, before: Blank, after: Blank, has_cr: Bool }

// Expects no name from `rest`, which follows the directive's word.
fn Layout.expect_skipped(self, word: Str, rest: Str, file: Str) {
  lines = "{@before.text}#{@after.text}{word}{rest}\nb /* no */ c > d\n"
  source = @lead.text + lines.replace("\n", if @has_cr { "\r\n" } else { "\n" })
  expect_names(source, file, "{@lead.names} {word} b c d")
}

fn written(prose: [Prose]) -> Text { prose.map(part => part.text).join("") }

test "no header's path has a name in it, or hides one" (layout: Layout, path: List<Prose>) {
  for word in ["include", "include_next"] {
    for space in ["", " \t", " /* no */ ", " \\\n "] {
      layout.expect_skipped(word, "{space}<{written(path)}.h>", "a.c")
    }
  }
}

test "no message in C has a name in it, or hides one" (layout: Layout, lines: List<List<Prose>>) {
  message = lines.map(line => written(line)).join("\\\n")
  layout.expect_skipped(each("error", "warning"), " {message}", "a.cpp")
}

test "no message in C# has a name in it, or hides one" (layout: Layout, message: List<Prose>) {
  for word in "region endregion error warning".words() {
    for end in ["", `\`] {
      layout.expect_skipped(word, " {written(message)}{end}", "a.cs")
    }
  }
}

test "a directive can follow a C# message that ends with a backslash" {
  expect_names("#region C:\\\n#endregion No", "a.cs", "region endregion")
}

test "a comment can run on from a path or a message in C" {
  expect_names("#include <no.h> /* no\nno' */ a", "a.c", "include a")
  expect_names("#error no /* no */ /* no\nno */ no\na", "a.c", "error a")
  expect_names("#error {each(`"no/*"`, "// /*", "/* no */")}\na('*/')", "a.c", "error a")
}

test "the names in other directives count" {
  source =
    each("#include A_B", "#define A <b>", "#if A < b || c > d", "#pragma warning a", "#errors a")
  expect_names(source, each("a.c", "a.cs"), source)
}

test "what isn't a directive of its language is code" {
  (source, file) = each(
    ("#define f(error) #error, a", "a.c"),
    ("#define f(error) \\\n  #error, a", "a.c"),
    ("#define f(warning) \\\r\n\\\r\n#warning, a", "a.c"),
    ("#\nerror(a)", "a.c"),
    ("#region a", "a.c"),
    ("#include <a>", "a.cs"),
    ("#error = a", "a.js"),
    ("#error, a", "a.rs"),
  )

  expect_names(source, file, source)
}
