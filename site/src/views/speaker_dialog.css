blockquote { margin: 0.75rem 0; padding: 0; color: var(--foreground); overflow-wrap: anywhere }
.reason { margin-block-end: 0.75rem }
.choice { display: flex; align-items: center; gap: 0.625rem; padding-block: 0.25rem }
.name-field { width: 100% }
footer { flex-wrap: wrap }
