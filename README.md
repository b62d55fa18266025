# Kairanban

A TCP server that passes notices from household to household, like a Japanese circular board. SPEC.md describes it.
