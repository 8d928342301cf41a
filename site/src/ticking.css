/* This stays in view down a long list, and above a phone's nav. */
.tick-bar { position: sticky; bottom: 1rem; z-index: 2; padding: 0.75rem 1rem }

@media (max-width: 48rem) { .tick-bar { bottom: 4.5rem } }
