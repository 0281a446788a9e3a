# How the City Talks

An HTTP service for a classroom game about how accents form. SPEC.md is the brief.
