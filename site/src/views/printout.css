.printed-rules { display: block; columns: 3; margin: 0.75rem 0 0; overflow-wrap: anywhere }
div { padding-bottom: 0.5rem; break-inside: avoid }
dt { color: var(--foreground); font-size: 0.8rem; font-weight: 600 }
dd { margin: 0 }

@media screen {
  .printed-rules { display: none }
}
