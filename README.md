# retention

Works out which of a bank's files may be destroyed, and what a change of rules would alter.
SPEC.md describes it, and NOTES.md has the rules that it must keep.
