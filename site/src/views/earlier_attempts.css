/* The usual wide gap after a column of numbers would leave a phone no room for the shop's name. */
.earlier :global(th:nth-child(2)), .earlier :global(td:nth-child(2)) { padding-inline-start: 0.5rem }
