// Runs with --merge.
import server/scenarios { CommandResult, read_file, run_command }
import ../main { expect_run, refusal, with_files }

test "a merge keeps the user's own lines after the new entries, and only reads the file"
    with scenarios {
  mine = "\u{feff}#mine\r\nsql\tsequel\t0\t2\r\n# soundalike\r\noldName\told cap name\t1\t2\r\n\r\n"
    + "# soundalike\r\n# soundalike is handy\r\nGIF\tjif\t1\t2"
  stdout = "# soundalike\nuser_name\tuser underscore name\t1\t2\n"
    + "#mine\nsql\tsequel\t0\t2\n\n# soundalike is handy\nGIF\tjif\t1\t2\n"
  with_files(
    [("a.js", "let userName, user_name;\n"), ("default.dic", mine), ("new.dic", stdout)],
    () => {
      file = each("default.dic", "new.dic")
      expect run_command("--dictionary --merge {file} a.js")
        == CommandResult { exit_code: 1, stdout }
      expect read_file("default.dic") == mine
    },
  )
}

test "a merge drops an entry that's no longer needed" with scenarios {
  mine = "# soundalike\nuserName\tuser cap name\t1\t2\nsql\tsequel\t0\t2\n"
  expect_run(
    "--dictionary --merge default.dic a.js",
    [("a.js", "let userName;\n"), ("default.dic", mine)],
    CommandResult { stdout: "sql\tsequel\t0\t2\n" },
  )
}

test "a merge keeps an entry of the user's that follows a stray label" with scenarios {
  mine = "# soundalike\nnginx\tengine x\t0\t2\n# soundalike\noldName\told cap name\t1\t2\n"
    + "# soundalike\nGIF\tjif\t1\t0\nSQL\tsequel\t1\t2\n"
  stdout = "# soundalike\nuserName\tuser cap name\t1\t2\n"
    + "nginx\tengine x\t0\t2\nGIF\tjif\t1\t0\nSQL\tsequel\t1\t2\n"
  expect_run(
    "--dictionary --merge d.dic a.py",
    [("a.py", "user_name = userName\n"), ("d.dic", mine)],
    CommandResult { exit_code: 1, stdout },
  )
}

test "a file to merge that can't be read, or isn't UTF-8, stops the run" with scenarios {
  with_files([("a.js", "let userName, user_name;\n"), ("latin.dic", ['c', 0xe9, '\n'])], () => {
    expect run_command("--dictionary --merge gone.dic a.js")
      == refusal("gone.dic: no such file or folder")
    expect run_command("--dictionary --merge latin.dic a.js")
      == refusal("latin.dic: it isn't UTF-8 text")
  })
}

test "nothing of a file to merge is printed if there's a circle, or no source file" with scenarios {
  with_files([("a.c", "a b"), ("rules", "word a = b\nword b = a"), ("my.dic", "#mine\n")], () => {
    printed = run_command("-r rules --dictionary --merge my.dic {each("a.c", "gone.c")}")
    expect printed.exit_code == 2 and printed.stdout == ""
  })
}
