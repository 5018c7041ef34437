# runmerge

An offline deduplicator for a simulated volume of hosted websites. SPEC.md says what it's for.
