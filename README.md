# Roofs Before the Next Rains

A library, called from Go, that follows an island's damaged houses as they are repaired.
SPEC.md is the brief, and NOTES.md has the rules.
