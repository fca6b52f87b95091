# Spoken Prompt Server

A TCP speech queue for a vision study's testing stations. SPEC.md says what it's for.
