.paste-form { display: grid; gap: 0.75rem; max-width: none }

textarea {
  field-sizing: fixed;
  width: 100%;
  height: 17rem;
  max-height: none;
  padding: 0.875rem 1rem;
  font: 0.8125rem / 1.5 var(--font-mail);
  background: var(--card);
  tab-size: 8;
}

textarea:placeholder-shown { white-space: pre-wrap }
.open { margin-inline-end: auto }
footer { display: flex; flex-wrap: wrap; justify-content: end; gap: 0.5rem; margin: 0; padding: 0; border: 0 }
