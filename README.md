# A Season of Invitations

A comedy of manners, played over HTTP. SPEC.md describes it, and NOTES.md lists its rules.
