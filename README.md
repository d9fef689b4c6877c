# fishstock

Tests proposed catch rules on thousands of possible fish stocks. See SPEC.md.
