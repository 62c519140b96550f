# Chimney Sweep Due Book

An HTTP service on Postgres that keeps a chimney sweeping firm's book of flues. SPEC.md says what it's for.
