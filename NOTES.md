# Notes

## Open questions
- **Do `filename` and `file_name` sound the same?** The spec says that such names "may", and that names are grouped only when their full spoken forms match. One is a single word and the other is two, as with `nowhere` and `now_here`, so they're kept apart. A user who hears no difference can add the rule `word filename = file name`.
- **Which screen reader?** The spec names none. With no rules, underscores are silent, capitals aren't announced, and a name is broken into words at underscores, at capitals and around digits.
- **What is "nearest"?** It's taken to be the distance between two spellings of one sound: in lines within a file, and in steps between folders across files.

## Rules that always hold
1. Names are grouped only when their full spoken forms match under my rules. An equal hash is never enough.
2. No clash among the names scanned is left out, and I'm told of any file that couldn't be read.
3. Clashes within one file come before clashes across files, and nearer ones come first.
4. A proposed override never creates a new clash among the names scanned, whichever of the overrides I adopt.
5. Once I adopt all the overrides, every name sounds different, and it never takes more of them than giving each extra spelling its own.
6. I can tell the names in a clash apart by listening to the report.
7. My files are only read, and never changed.
