# peaks

A library that places virtual machines on hosts by their hourly loads. SPEC.md describes it.
