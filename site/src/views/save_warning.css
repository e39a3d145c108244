/* The warning keeps off the purse, and has its own Dismiss. */
.save-warning { --toasts-inset: auto 0 1rem; margin-inline: auto }
.save-warning :global(.toast-dismiss) { display: none }
