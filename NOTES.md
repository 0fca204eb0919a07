# Notes

## Rules that always hold
1. Names are grouped only when their full spoken forms match under my rules. An equal hash is never enough.
2. No clash among the names scanned is left out, and I'm told of any file that couldn't be read.
3. Clashes within one file come before clashes across files, and nearer ones come first.
4. A proposed override never creates a new clash among the names scanned, whichever of the overrides I adopt.
5. Once I adopt all the overrides, every name sounds different, and it never takes more of them than giving each extra spelling its own.
6. I can tell the names in a clash apart by listening to the report.
7. My files are only read, and never changed.
8. In valid code, changing only the text between JSX tags, the path after `#include` or `#include_next`, or the message after `#error`, `#warning` or C#'s `#region` or `#endregion` never adds or hides a name.
9. Once a dictionary's new entries are applied in order, and what's left is spoken with no rules, each scanned name sounds exactly as my rules and the overrides say. So no two sound alike.
10. Merging never loses, changes or reorders a line of my own, and merging the result again gives the same text. An entry that ends in other fields than `1` and `2` is mine, wherever it stands.
11. Valid marker lines change only the words of the overrides. They never change which names and pieces get one, which clashes are found, their order or their descriptions.
12. In valid Stet, changing only a string's text never adds or hides a name.

## Other rules that a user would notice

### Files
- In a folder, hidden files and folders, and files with no ending or one that README.md doesn't mention are passed over without a message. A path that's named is always taken.
- Each file is read once, even if it's reached twice, and the report describes it as it was then.
- A file that can't be read, is a pipe, or has a zero byte in its first 8,000 bytes is named on standard error and left out. The rest is still reported, and the exit code is 2.
- Finding no source file at all is an error. So is a bad rule.
- The line about other languages counts each file once, and leaves out any that I named, even one that then can't be read. It comes after the files that were left out, and is written with `--overrides` or `--dictionary` too, or when no source file was found.

### Names
- Keywords count as names, and scopes are ignored.
- A word that starts with a digit is a number, and so is all of `1.f`, `0xa.bp3` or `0xFF'FF` in a language that has them.
- Letters and digits of any script count, and Unicode says which letters have no case. `ー` and `ʻ` have none, while `º`, and a capital with no small form such as `ℝ`, count as small.
- In a name or a marker's word, a separate accent or vowel sign counts as a small letter. The only one that breaks from a letter with no case is the Greek iota subscript, U+0345. It's heard as ι, so rules 4 and 9 need it to break as ι does.
- Code that's interpolated into a string is scanned, but Rust's format strings aren't. Rust's `r#type` is the name `type`.
- In Stet, a raw string on one line ends at a run of just as many backticks as opened it. A string that's opened by one backtick or `"""` at the end of a line ends only at a line that starts with the same, after any indentation.
- In the text of JSX, `>`, `}` and a `<` that starts no tag are text too, though compilers may refuse them. The exception is after what reads as type parameters, such as `<T extends U>`, or `<T>(` with a capital in a `.tsx` file. There `=>` or `}` shows that it's a generic function, and so code.
- A directive's `#` comes first on its line, and not on a continued one.
- A comment that opens in C's `#error` or `#warning` is taken for a comment, as a compiler takes it, so its later lines are skipped too. If another comment opens before it's closed, or it never is, its `/*` is only prose.

### The report
- "Nearest" is the distance between two spellings of one sound: in lines within a file, and in steps between folders across files. Equally near clashes are in the order of their files and lines.
- A clash has all the spellings of one sound. It's listed once, where its nearest two are, so renaming there can uncover it elsewhere. The other spellings are listed where they first appear.
- In a name's description, a piece that has a rule is spelled out letter by letter.

### Rules and overrides
- What a rule says is letters, digits and spaces. It's broken into words as a name is, and no other rule applies to it.
- An override for a piece is proposed only if it saves an override. It applies to every name with that piece, even those that didn't clash.
- If my marker words only do harm in several overrides together, the last of those keeps its usual words, for all its markers.
- The search gives up on my words if it would take more than about a second to check them against one set of names that differ only by them.
- The line about usual words counts only the overrides that my words would have changed. Its pair would sound alike with my words in every override, and all or just some of them adopted. It comes after the lines about files, and is written even if the dictionary is then refused for a circle.

### The dictionary
- An entry comes after every other entry whose name is one of its words. It may have its own name among them. Of the entries that may come next, the one whose name is first by character codes does.
- If no order works, the error names one circle, and no name that only leads into it. Each name there is spoken with the next, and the last with the first.
- In a file to merge, an entry is a line with exactly three tabs that doesn't start with `#`, and a label is a line that's exactly `# soundalike`.
- The file to merge is read before the scan, so if it can't be, that's the only message.
- That file's byte order mark is dropped, and its lines are printed with LF. To keep rule 10, a line that itself ends with a CR is printed with CR LF after it, and if the output would start with my line's byte order mark, another is printed before it.
