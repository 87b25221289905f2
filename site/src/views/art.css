.crest, .portrait { flex: none }

/* A parent can set --kit and --trim to dress an athlete in other colors than the club's. */
.kit { fill: var(--kit, var(--club-kit)); stroke: var(--kit, var(--club-kit)) }
.kit.pale { fill: var(--trim, var(--club-trim)) }
.stripe { stroke: var(--trim, var(--club-trim)) }
