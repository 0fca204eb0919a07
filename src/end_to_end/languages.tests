// Which words of each language count as names, in a whole run.
import server/scenarios { CommandResult }
import ../main { expect_run }

test "a regular expression after a condition hides no clash" with scenarios {
  source = """
    if (ok(s)) /`Ok/.test(s);
    let n = ok(s) / user_name / 2;
    let userName;

    """
  stdout = """
    Found 1 clash among 8 names in 1 file.

    Clash 1: 2 names sound like "user name", 1 line apart in a.js.
    user_name, on line 2, is written: user, underscore, name.
    userName, on line 3, is written: user, cap name.

    1 override would make every name sound different. Add it to the end of your rules:
    name userName = user cap name

    """
  expect_run("a.js", [("a.js", source)], CommandResult { exit_code: 1, stdout })
}

test "text in JSX hides no clash" with scenarios {
  source = """
    const tip = <p>Accepts image/* only. Don't use https://x, \{user_name}`</p>;
    let userName;

    """
  stdout = """
    Found 1 clash among 6 names in 1 file.

    Clash 1: 2 names sound like "user name", 1 line apart in up.jsx.
    user_name, on line 1, is written: user, underscore, name.
    userName, on line 2, is written: user, cap name.

    1 override would make every name sound different. Add it to the end of your rules:
    name userName = user cap name

    """
  expect_run("up.jsx", [("up.jsx", source)], CommandResult { exit_code: 1, stdout })
}

test "text in JSX makes no clash" with scenarios {
  source = """
    const form = <>
      <h1>Form</h1>
      <button onClick=\{save}>Save</button>
    </>;

    """
  stdout = "Found no clashes among 6 names in 1 file.\n"
  expect_run("form.tsx", [("form.tsx", source)], CommandResult { stdout })
}

test "code in JSX counts, on its true lines" with scenarios {
  source = """
    const list = <ul title="C:\\" alt="Two
    Rows">
      Rows \{/* Row */}
      \{rows.map(row => <li>Row's id: \{row.item_id}<br/>List</li>)}
    </ul>;
    let itemId;

    """
  stdout = """
    Found 1 clash among 13 names in 1 file.

    Clash 1: 2 names sound like "item id", 2 lines apart in list.js.
    item_id, on line 4, is written: item, underscore, id.
    itemId, on line 6, is written: item, cap id.

    1 override would make every name sound different. Add it to the end of your rules:
    name itemId = item cap id

    """
  expect_run("list.js", [("list.js", source)], CommandResult { exit_code: 1, stdout })
}

test "TypeScript's casts and type parameters aren't JSX" with scenarios {
  first = "const n = <number>max_size;\n"
  second = """
    const f = <T,>(x: T) => x;
    const g = <T extends U>(x: T) => x <n && maxSize> x;

    """
  stdout = """
    Found 1 clash among 11 names in 2 files.

    Clash 1: 2 names sound like "max size", in different files of one folder.
    max_size, on line 1 of src/a.ts, is written: max, underscore, size.
    maxSize, on line 2 of src/b.tsx, is written: max, cap size.

    1 override would make every name sound different. Add it to the end of your rules:
    name maxSize = max cap size

    """
  expect_run("src", [("src/a.ts", first), ("src/b.tsx", second)], CommandResult {
    exit_code: 1,
    stdout,
  })
}

test "a header's path and a directive's message make no clash" with scenarios {
  first = """
    #include <GL/gl.h>
    #include CONFIG_FILE
      #  error Don't set Size, \\
        or Int
    int size;

    """
  second = """
    #region Public Methods /* old
    public int Count;
    #endregion count

    """
  stdout = "Found no clashes among 9 names in 2 files.\n"
  expect_run("a.h b.cs", [("a.h", first), ("b.cs", second)], CommandResult { stdout })
}

test "a raw name's prefix and a hexadecimal fraction make no clash" with scenarios {
  first = "fn f<R>(r#type: R) \{}\n"
  second = "double BP3 = 0xa.bp3;\n"
  stdout = "Found no clashes among 6 names in 2 files.\n"
  expect_run("a.rs b.c", [("a.rs", first), ("b.c", second)], CommandResult { stdout })
}

test "a string's suffix makes no clash" with scenarios {
  files: List<(Str, [u8])> = [
    ("a.cs", "var U8 = \"hi\"u8;\n"),
    ("b.cpp", "struct S; struct SV;\nauto x = \"hi\"s; auto y = R\"(hi)\"sv;\n"),
    ("c.c", "char *z = \"%\"PRIu64 \"\"suffix;\n"),
  ]

  stdout = "Found no clashes among 12 names in 3 files.\n"
  expect_run("a.cs b.cpp c.c", files, CommandResult { stdout })
}

test "a backtick in a Stet string hides no clash" with scenarios {
  source = `
    const tick = ``a ` b``
    const hint = ``Run `make` as Main``
    fn main() {
      user_name = "x"
      userName = "y"
      Console.print("{tick}{hint}{user_name}")
      Console.print(userName)
    }

    `
  stdout = "# Overrides proposed by soundalike.\nname userName = user cap name\n"
  expect_run("--overrides a.stet", [("a.stet", source)], CommandResult { exit_code: 1, stdout })
}

test "an escape in a Stet string makes no clash" with scenarios {
  source = "const raw = `\n  One ` and Raw \{Const}\n  `\n"
    + "const b = \"\\u\{B}\\u\{feff}\"\n"
    + "const doc = \"\"\"\n  Python: \"\"\"Main\"\"\" \{b.size}\n  \"\"\"\n"
    + "fn main() \{ Console.print(\"\{raw}\{doc}\") }\n"
  stdout = "Found no clashes among 9 names in 1 file.\n"
  expect_run("a.stet", [("a.stet", source)], CommandResult { stdout })
}
