# Where the Arm Might Be

A motion journal for a simulated rover arm. SPEC.md says what it's for.
