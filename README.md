# linkparts

A Stet package that builds URLs from their parts. SPEC.md says what it has to do.
