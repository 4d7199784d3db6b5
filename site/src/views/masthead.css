.masthead {
  display: flex;
  flex-wrap: wrap;
  justify-content: center;
  align-items: center;
  gap: 0.6rem 1rem;
  padding: 0.9rem var(--gutter);
  background: #12302e;
  color: #f5f2ea;
}

.masthead > :global(svg) { width: 2.2rem; height: 2.2rem; color: #f0c060 }
hgroup { flex: 1 1 14rem; gap: 0 }
h1 { font-family: var(--font-display); font-size: clamp(1.25rem, 4vw, 1.5rem); letter-spacing: -0.01em }
hgroup p, small { color: #b5cbc7 }

.month { display: flex; align-items: center; gap: 0.8rem }
.month p, .file { display: grid; line-height: 1.3; text-align: center }
.file { max-width: 22rem; overflow-wrap: anywhere }
.file-buttons { display: flex; flex-wrap: wrap; justify-content: center; gap: 0.4rem }

.masthead :global(button) { background: rgb(255 255 255 / 0.12); color: inherit; outline-color: #f0c060 }
.masthead :global(button:enabled:hover) { background: rgb(255 255 255 / 0.22) }
button:disabled { opacity: 0.35 }

@media (width < 30rem) {
  .file-buttons :global(button) { padding-inline: 0.5rem; font-size: 0.82rem }
}
