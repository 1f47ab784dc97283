# Missing Journal Entry Finder

A TCP server that collects hourly summaries of journal entries from a chain of systems. SPEC.md says what it's for.
