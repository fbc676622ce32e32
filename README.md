# Morse Copying Coach

An HTTP service that teaches the members of a shortwave club to copy Morse code. SPEC.md describes it.
