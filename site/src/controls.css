.icon { border-radius: 50%; background: var(--paper); }
