# The plain version
This is a second, simple version of the server's logic, with proofs of its own. It has all of the
protocol, including looks across the grid, themes and repeats, and makes no effort to be fast. Only
tests use it: src/both.tests asks it and the real server, and expects the same bytes from each.

Keep it simple, and share no more code with it than src/letters.stet. To change a rule, change it
here first.
