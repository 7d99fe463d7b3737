# Thai Word Boundary Editor
A terminal editor that finds the words in unspaced Thai text. SPEC.md describes it.
