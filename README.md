# recall

A package that chases instruments which are past their calibration due date. SPEC.md describes it.
