# The plain version
This is the server's logic as it was before it was tuned, with its proofs. Only tests use it:
src/same_as_plain.tests checks that the real server's replies are the same, byte for byte.

Keep it simple, and share no more code with it than src/letters.stet. To change a rule, change it
here first.
