.page { max-width: 1560px; margin-inline: auto; padding: 0 16px 16px; background: none }
header { display: flex; flex-wrap: wrap; align-items: baseline; gap: 4px 18px; padding-block: 12px }
h1 { font-size: 1.65rem; outline: none; scroll-margin-top: 2rem }
header p { flex: 1 1 20rem; font-size: 0.875rem }
header :global([role="tab"]) { font-size: 1rem }
main :global([role="tabpanel"]) { display: block; margin: 0; padding: 0 }
.alert { margin-bottom: 12px }

@media (max-width: 720px) {
  header { justify-content: space-between; gap: 2px 8px; padding-block: 2px 6px }
  h1 { font-size: 1.25rem }
  header p { order: 1; flex-basis: 100%; font-size: 0.75rem; line-height: 1.25 }
  header :global([role="tab"]) { font-size: 0.875rem }
}
