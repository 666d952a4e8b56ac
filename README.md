# mapcheck

Checks that a translator's position mappings lead back to the right original text, and finds the stage at which a chain of mappings first goes wrong.
