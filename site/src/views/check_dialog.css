.strangers { width: min(52rem, 100vw - 1.5rem); max-width: none }
