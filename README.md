# Apart and Together Again

An HTTP service that guides a technician into an appliance and back out. SPEC.md is the brief.
