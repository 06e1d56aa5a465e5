# Next Load for the Truck

An HTTP service that dispatches a mine's trucks. SPEC.md has the brief, and NOTES.md the rules.
