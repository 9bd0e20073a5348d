# Quran Memorization Review

An HTTP service that plans daily recitation. SPEC.md describes it, and NOTES.md has its rules.
