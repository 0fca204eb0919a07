# My screen reader expands this abbreviation.
word cfg = config
