# fossilcheck

Inspects a scanned fossil's triangle surface for defects. SPEC.md says what it's for.
