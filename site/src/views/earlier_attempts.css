/* The usual wide gap after a column of numbers would leave a phone no room for the shop's name. */
.earlier :global(th:nth-child(2)), .earlier :global(td:nth-child(2)) { padding-inline-start: 0.5rem }

/* A file's names may be of any length, and its amounts up to $1,000,000.00. */
.shop { overflow-wrap: anywhere }
.long { font-size: 0.72rem }
.earlier :global(td:last-child) { padding-inline-start: 0 }
