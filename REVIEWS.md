# Reviews

## 2027-01-08, at b962030

### Tried
All on the built program:
- 35,000 random projects with rules and marker lines, against a separate model: the clashes, places and order, every choice of the overrides (where there were up to eight), and the dictionary as a reader would apply it. That found bug 3, and the circle below.
- 32,655 real files, mostly Go, C and Python, with no marker words and with four sets of them. Adopting the overrides left no clash, and merging the dictionary again changed nothing.
- 797 real Rust files against a separate lexer, with no difference in their ASCII names, and about 45 handwritten cases of odd strings, comments, directives and JSX.
- Links, pipes, file names that aren't UTF-8, paths given twice, a full disk, merging the program's own output from a pipe, and marker words in other scripts.
- Names of 400,000 pieces and more, 65,536 bitmap macros and many unclosed elements. None took a second, and nothing panicked.

### Bugs, worst first
1. **A search leaves out some C++ and Python files without a word, and can then say that there are no clashes.**
   - Input: a folder with `int user_name;` in `a.cxx`, and `extern int userName;` in `a.hxx`.
   - Right: one clash and exit code 1, or at least a message that a file was passed over. README.md says that folders are searched for C++ and Python files, and lists no endings. NOTES.md allows silence for languages that README.md doesn't mention.
   - Got: "Found no clashes among 2 names in 1 file.", exit code 0, and nothing on standard error. Naming both files finds the clash.
   - The same goes for `.inl`, `.ipp`, `.tcc`, `.c++`, `.h++`, `.cppm`, `.ixx`, Python's `.pyw` and C#'s `.csx`. In the `bits` folder of GCC 12's C++ headers, 22 of 152 files are missed, and it finds 523 clashes of 562.

2. **Parts of a string are taken for names, and give false clashes.**
   - Input: `a.stet` with these lines:

         const blanks = "\u{b}\u{c}"
         type Pair<B, C> { first: B, second: C }

   - Right: no clashes and exit code 0. README.md says that strings are skipped, and `\u{b}` is an escape, not interpolated code.
   - Got: clashes of `b` with `B` and `c` with `C`, two overrides, and exit code 1. Likewise `"\u{feff}"` gives the name `feff`.
   - A string's suffix does it too, though prefixes and a number's suffix are skipped. In C#, `var U8 = "hi"u8;` has a clash of `U8` with `u8`. In C++, `"hi"s` clashes with `struct S`.

3. **An override can keep its usual words where the user's would do no harm.**
   - Input: the rule `marker cap = big`, and `--overrides` on this Python:

         value = Value(intValue, IntValue, bigValue, big_value, bigIntValue)

   - Right: `exact Value = cap value`, because of `big_value`, and then `name IntValue = big int big value`. NOTES.md says that the user's word is used unless that would break rule 4 or 5. Run as rules, neither of those lines creates a clash, and together they leave none.
   - Got: `exact Value = cap value` and `name IntValue = cap int cap value`.
   - It's rare: 35 of the random projects had it. On the real files, each override that I checked had a reason to keep its usual words.

### For the owner to decide
These follow from what README.md or NOTES.md says, but could hurt. I saw each one.
- **A merge drops your edits without a message.** If you reword an entry under `# soundalike`, your words are lost. If you delete such an entry and leave its label, so is the entry of your own that comes next, such as one for `nginx` whose last fields, `0` and `2`, the program never writes.
- **`--merge d.dic … > d.dic` loses all your own lines,** as README.md warns, and exits with 1, which it says means that the result is complete. Should an empty file to merge get a warning?
- **Valid JavaScript can hide clashes.** After `if (a) {}`, the line ``/`/.test(x)`` hides the rest of the file. With `user_name` and `userName` there, the answer is no clashes and exit code 0. `for (m of /'/g.exec(s))` hides the rest of its line.
- **`user$` and `user` are one name,** so their clash is never listed, though that's a common pair in JavaScript.
- **A Latin-1 file is misread without a message.** `größe` and `Grüße` give a clash of `gr` with `Gr`.
- **Some paths and prose in directives count as names.** `__has_include(<optional>)` clashes with `class Optional`, and the words after `#import`, `#embed`, `#pragma region` and `#pragma mark` count too. README.md allows that, but rule 8 in NOTES.md says that a header's path never adds a name.
- **Your marker word can go unused without a message,** which is the open question in NOTES.md. The names `_` and `bar` undo `marker underscore = bar` for every name. With `marker underscore = x`, a header of 4,096 macros such as `XX__X___XX__` undoes the other marker lines too.
- **A valid marker line can cost you the dictionary.** With `word aka = a k a` and `word k = kay`, the file `aka = k + kay` gets one. Add `marker respelled = aka`, and it's refused for the circle "aka, k". Neither the message nor README.md points to the marker line.
