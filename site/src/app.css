.app { display: flex; flex-direction: column }
main { flex: 1; min-height: 0 }

.masthead { display: flex; align-items: center; gap: 0.6rem; padding: 0.6rem 1rem }
.masthead > :global(svg) { flex: none; width: 1.5rem; height: 1.5rem; color: #d9b36a }
h1 { margin: 0; font-size: 1.35rem; line-height: 1.1; letter-spacing: 0 }
.today { margin: 0 0 0 0.75rem; opacity: 0.8 }
.unsaved { margin: 0.75rem 1rem 0 }
.commands { --gap: 0.15rem; flex-wrap: nowrap }
.commands > :global(button) { color: inherit }
.commands > :global(button:is(:hover, [aria-expanded="true"])) { background: #ffffff26 }

@media screen {
  .app { height: 100dvh }
  .masthead { background: #182f4a; color: #fff }
}

@media (width <= 40rem) {
  h1 { font-size: 1rem }
}
