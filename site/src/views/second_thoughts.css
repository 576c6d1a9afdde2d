.second-thoughts { display: flex; flex-wrap: wrap; justify-content: center; column-gap: 0.25rem; }
[role="status"] { width: 100%; }

.hint {
  margin: 0 0 0.4rem;
  padding: 0.35rem 0.6rem;
  border-radius: 6px;
  background: #fffaf0;
  font-style: italic;
  line-height: 1.25;
}

@media (width < 42rem) {
  :global(.cutting) .hint { margin-bottom: 0.15rem; padding: 0.2rem 0.4rem; font-size: 0.875rem; }
}
