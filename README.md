# Game Bundle Consent

An HTTP service that gathers developers' consent to a shared game bundle. SPEC.md has the brief.
