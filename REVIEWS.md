# Reviews

## 2027-01-08, at b962030
Bugs 1 and 2 have since been fixed. A merge now keeps the `nginx` entry, and there's a message when a marker word gives way.

### Tried
All on the built program:
- 35,000 random projects with rules and marker lines, against a separate model: the clashes, places and order, every choice of the overrides (where there were up to eight), and the dictionary as a reader would apply it. That found bug 3, and the circle below.
- 32,655 real files, mostly Go, C and Python, with no marker words and with four sets of them. Adopting the overrides left no clash, and merging the dictionary again changed nothing.
- 797 real Rust files against a separate lexer, with no difference in their ASCII names, and about 45 handwritten cases of odd strings, comments, directives and JSX.
- Links, pipes, file names that aren't UTF-8, paths given twice, a full disk, merging the program's own output from a pipe, and marker words in other scripts.
- Names of 400,000 pieces and more, 65,536 bitmap macros and many unclosed elements. None took a second, and nothing panicked.

### Bugs, worst first
1. **A search leaves out some C++ and Python files without a word, and can then say that there are no clashes.**
   - Input: a folder with `int user_name;` in `a.cxx`, and `extern int userName;` in `a.hxx`.
   - Right: one clash and exit code 1, or at least a message that a file was passed over. README.md says that folders are searched for C++ and Python files, and lists no endings. NOTES.md allows silence for languages that README.md doesn't mention.
   - Got: "Found no clashes among 2 names in 1 file.", exit code 0, and nothing on standard error. Naming both files finds the clash.
   - The same goes for `.inl`, `.ipp`, `.tcc`, `.c++`, `.h++`, `.cppm`, `.ixx`, Python's `.pyw` and C#'s `.csx`. In the `bits` folder of GCC 12's C++ headers, 22 of 152 files are missed, and it finds 523 clashes of 562.

2. **Parts of a string are taken for names, and give false clashes.**
   - Input: `a.stet` with these lines:

         const blanks = "\u{b}\u{c}"
         type Pair<B, C> { first: B, second: C }

   - Right: no clashes and exit code 0. README.md says that strings are skipped, and `\u{b}` is an escape, not interpolated code.
   - Got: clashes of `b` with `B` and `c` with `C`, two overrides, and exit code 1. Likewise `"\u{feff}"` gives the name `feff`.
   - A string's suffix does it too, though prefixes and a number's suffix are skipped. In C#, `var U8 = "hi"u8;` has a clash of `U8` with `u8`. In C++, `"hi"s` clashes with `struct S`.

3. **An override can keep its usual words where the user's would do no harm.**
   - Input: the rule `marker cap = big`, and `--overrides` on this Python:

         value = Value(intValue, IntValue, bigValue, big_value, bigIntValue)

   - Right: `exact Value = cap value`, because of `big_value`, and then `name IntValue = big int big value`. NOTES.md says that the user's word is used unless that would break rule 4 or 5. Run as rules, neither of those lines creates a clash, and together they leave none.
   - Got: `exact Value = cap value` and `name IntValue = cap int cap value`.
   - It's rare: 35 of the random projects had it. On the real files, each override that I checked had a reason to keep its usual words.

### For the owner to decide
These follow from what README.md or NOTES.md says, but could hurt. I saw each one.
- **A merge drops your edits without a message.** If you reword an entry under `# soundalike`, your words are lost. If you delete such an entry and leave its label, so is the entry of your own that comes next, such as one for `nginx` whose last fields, `0` and `2`, the program never writes.
- **`--merge d.dic … > d.dic` loses all your own lines,** as README.md warns, and exits with 1, which it says means that the result is complete. Should an empty file to merge get a warning?
- **Valid JavaScript can hide clashes.** After `if (a) {}`, the line ``/`/.test(x)`` hides the rest of the file. With `user_name` and `userName` there, the answer is no clashes and exit code 0. `for (m of /'/g.exec(s))` hides the rest of its line.
- **`user$` and `user` are one name,** so their clash is never listed, though that's a common pair in JavaScript.
- **A Latin-1 file is misread without a message.** `größe` and `Grüße` give a clash of `gr` with `Gr`.
- **Some paths and prose in directives count as names.** `__has_include(<optional>)` clashes with `class Optional`, and the words after `#import`, `#embed`, `#pragma region` and `#pragma mark` count too. README.md allows that, but rule 8 in NOTES.md says that a header's path never adds a name.
- **Your marker word can go unused without a message,** which is the open question in NOTES.md. The names `_` and `bar` undo `marker underscore = bar` for every name. With `marker underscore = x`, a header of 4,096 macros such as `XX__X___XX__` undoes the other marker lines too.
- **A valid marker line can cost you the dictionary.** With `word aka = a k a` and `word k = kay`, the file `aka = k + kay` gets one. Add `marker respelled = aka`, and it's refused for the circle "aka, k". Neither the message nor README.md points to the marker line.

## 2027-01-08, at f43d5d2
The code is the same as in the review above, so its findings still stand, and aren't repeated here.

Bugs 1 and 2 below have since been fixed.

### Tried
All on the built program:
- Each file's ASCII names against its language's own tokenizer, for 11,044 real Go files, 15,224 Java and 16,414 Python. Also against tokenizers of my own, for 5,785 C and C++ files and 4,791 JavaScript, many of them generated. The only difference was Python 2's `1L`, where the program is right.
- Each kind of string in Stet's grammar, and about 30 handwritten cases in the other languages. C#, TypeScript and JSX had only those.
- 150 random folder trees with files of over a megabyte and overlapping paths, against a separate model of the clashes, places, distances and order. Each grew four times, with the overrides adopted each time.
- 71,643 names made of Unicode's cased letters, accents and digits. Each clash's descriptions differed, and adopting the overrides left none.
- 27 rules files on the real code, with up to 18,000 rules, silent letters and digits, and marker words. With the files in the cache, none took three seconds.
- 100,000 paths as arguments, a limit of 256 open files, a file of 4.5 GB, folders too deep to open, a file replaced during the scan, and a reader that waits two minutes. Nothing was lost without a message, and nothing panicked.

### Bugs, worst first
1. **A Stet string with a backtick in it can hide the rest of the file.**
   - Input: this `a.stet`, which `stet run` accepts:

         const tick = ``a ` b``
         fn main() {
           user_name = "x"
           userName = "y"
           Console.print("{tick}{user_name}{userName}")
         }

   - Right: one clash and exit code 1. README.md says that Stet's strings are skipped, and rule 2 in NOTES.md that no clash is left out. A raw string is "a run of backticks, text, and the same run" (`stet doc 1.2`).
   - Got: "Found no clashes among 3 names in 1 file.", and exit code 0.
   - A raw string of several lines does it too, if its text has an odd number of backticks. Only a backtick that starts a line closes one (`stet doc 5.1`).
   - Such strings also give false clashes. With ``` ``Run `make` as Main`` ```, `Main` clashes with `fn main`. So it does with the line `Python: """Main"""` inside a `"""` string.

2. **Capitals that are followed by Chinese letters are broken in the wrong place, so clashes are missed.**
   - Input: `a.py` with `API密钥 = API_密钥`.
   - Right: one clash and exit code 1. They differ only by an underscore, like `APIKey` and `API_Key`, or `用户ID` and `用户_id`, which do clash. NOTES.md says that letters of any script count, and neither it nor README.md says that `密` is a small letter.
   - Got: no clashes, and exit code 0. `API密钥` is spoken as "ap i密钥". It doesn't clash with `api密钥` either, and `word api = a p i` doesn't reach it.
   - The wrong break gets into the dictionary. For `API密钥 = _API密钥`, the entry says "underscore uppercase ap cap i密钥".

3. **Some rare but valid C# and JavaScript hides names.** Each of these should give one clash and exit code 1, and gave no clashes and 0. I judged them by the languages' rules, and ran no compiler on them.
   - C# doesn't look for comments in a section that's switched off, but here the rest of the file is lost:

         #if false
         Accepts image/* only
         #endif
         class C { int user_name, userName; }

   - In C#'s `var s = $"{!a}" + A;`, the name `a` is missed, though NOTES.md says that interpolated code is scanned.
   - README.md says that a slash opens a regular expression where a value is due, and this isn't among its exceptions. A line after `break` with no semicolon does the same.

         import a from "a"
         /`/.test(a)
         let user_name, userName

4. **A Greek marker word is misspelled.**
   - Input: the rule `marker cap = μέγας`, and `--overrides` on `body = Body`.
   - Right: `name Body = μέγας body`. README.md allows any script, and says that the word is printed in small letters, which it's in already.
   - Got: `name Body = μέγασ body`, with a sigma that can't end a word. The dictionary has it too, and the report says that `λόγος` sounds like "λόγοσ". I couldn't try whether a screen reader says those differently.

### For the owner to decide
These follow from what README.md or NOTES.md says, but could hurt. I saw each one.
- **`userIDs` doesn't clash with `userIds` or `user_ids`.** It's broken as `HTTPHeader` is, into "user i ds". Is that how your screen reader says it?
- **Linked source files are passed over without a message.** With `user_name` in `src/a.py`, and `userName` in a file that `src/b.py` links to, searching `src` gives no clashes and exit code 0. Should they be counted on standard error, as other languages are?
- **A file whose lines end with a CR alone is lost from its first line comment on.** Python runs such a file, but with `# Cart` as its first line, the answer is "no clashes among 0 names" and exit code 0.
