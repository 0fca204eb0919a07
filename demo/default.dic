# My own entries.
SQL	sequel	0	2
