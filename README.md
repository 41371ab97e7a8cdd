# defeasible

Defaults with exceptions: a Stet package that draws conclusions by defeasible logic. See SPEC.md.
