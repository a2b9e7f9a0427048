# Lending Tankers, Keeping Cover
A library, with a small command, that drafts loans of fire tankers while keeping the home towns covered. SPEC.md has the brief.
