# Defending the Points

A tennis management game for the terminal. SPEC.md has the brief.
