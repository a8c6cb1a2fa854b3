# Proving a draughts position

An HTTP service that settles disputed draughts positions, by handing the positions that follow from
them to members' programs. SPEC.md has the brief, and NOTES.md the rules.
