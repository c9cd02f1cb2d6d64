.masthead { display: flex; flex-wrap: wrap; align-items: center; gap: 0 32px; padding: 0 20px; border-bottom: 1px solid var(--border) }
hgroup { display: grid; gap: 0; padding: 8px 0 }
h1 { font-size: 1.4rem; line-height: 1.15 }
hgroup p { margin: 0; font-size: .8rem; color: var(--muted-foreground) }

.screens { align-self: end; margin: 0; border: 0; box-shadow: none }
.tools { display: flex; gap: 2px; margin-inline-start: auto }
.screen { margin: 0; padding: 0 }

/* On a wide screen the page fills the window, and only its parts scroll. */
@media screen and (min-width: 60rem) {
  .page { display: grid; grid-template: auto minmax(0, 1fr) / minmax(0, 1fr); height: 100dvh }
  .screen { position: relative; height: 100%; overflow-y: auto }
}

@media (max-width: 46rem) {
  .masthead { gap: 0; padding: 0 8px 0 16px }
  hgroup { width: 100%; padding-bottom: 0 }
}

@media print {
  .screens, .tools { display: none }
  .masthead { margin-bottom: 16px; padding: 0 }
}
