.row > :global(*) { flex: 1 }
.ending-form { display: flex; flex-flow: row wrap; gap: 0.5rem }
.ending-form select { flex: 1 1 0; min-width: 0; text-overflow: ellipsis }
