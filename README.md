# Words for This Slot

A UDP server that suggests crossword entries for a partly filled slot. See SPEC.md.
