# Aircraft Rotation Board

A library for a C++ console, which carries flight delays forward and tries aircraft swaps in a draft. See SPEC.md.
