# Publishable Moderation Figures

A command that makes a quarter's public table of complaints. SPEC.md describes it, and NOTES.md has its rules.
