/* Its headings are far wider than its figures, so they wrap when the ten columns wouldn't fit. */
.settled :global(th button) { line-height: 1.15; text-align: inherit; white-space: normal; }
