# Hair That Remembers

A library for C programs that grows locks of hair through months of coloring, washing and cutting.
SPEC.md describes it, and NOTES.md lists the rules that it has to keep.
