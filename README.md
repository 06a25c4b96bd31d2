# splice
Splices one long history of an ion's hops from short segments. SPEC.md has the brief.
