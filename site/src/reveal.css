.right { color: var(--music) }
.wrong { color: var(--announcer) }
