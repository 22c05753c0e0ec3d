blockquote { margin-block: 0.75rem; overflow-wrap: anywhere }
.reason { margin-block-end: 0.75rem }
.choice { display: flex; align-items: center; gap: 0.625rem }
footer { flex-wrap: wrap }
