.bar { position: sticky; top: 0; z-index: 10; background: white; box-shadow: 0 1px 0 var(--line) }
.inside { display: flex; flex-wrap: wrap; align-items: center; justify-content: space-between; gap: 0 1rem }
.inside :global([role=tablist]) { border: 0; box-shadow: none }
.inside :global([role=tab]) { min-height: 3.25rem; font-size: 0.95rem; font-weight: 600 }

.next { display: flex; flex: 1; align-items: center; justify-content: end; gap: 1rem; padding-block: 0.4rem; white-space: nowrap }
.next button { flex: none; min-width: 11rem; min-height: 2.4rem }
.over { padding: 0.5rem 1rem; background: var(--bad); color: white; text-align: center }

@media (width < 48rem) {
  .next { justify-content: space-between }
  .inside :global([role=tab]) { min-height: 2.6rem; font-size: 0.85rem }
}

/* On a narrow phone the tabs share the width, and the date takes two lines to leave the button room. */
@media (width < 26rem) {
  .inside :global([role=tablist]) { flex: 1 1 100%; justify-content: space-between; gap: 0 }
  .next { gap: 0.5rem; line-height: 1.2 }
  #date { white-space: normal }
  .phase { display: inline-block }
}
