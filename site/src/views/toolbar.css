.bar { position: sticky; top: 0; z-index: 10; background: white; box-shadow: 0 1px 0 var(--line) }
.inside { display: flex; flex-wrap: wrap; align-items: center; justify-content: space-between; gap: 0 1rem }
.inside :global([role=tablist]) { border: 0; box-shadow: none }
.inside :global([role=tab]) { min-height: 3.25rem; font-size: 0.95rem; font-weight: 600 }
