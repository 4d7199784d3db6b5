.decision { display: flex; flex-wrap: wrap; align-items: center; gap: 0.25rem }
small { display: block }

/* A file's names may be of any length. */
button, .shop { width: max-content; max-width: 7.5rem; height: auto; white-space: normal; overflow-wrap: anywhere; text-align: inherit }
.shop { display: inline-block }
