# spacing

Spaces posts, fasteners or ornaments along a run as evenly as possible, around obstacles. SPEC.md describes it.
