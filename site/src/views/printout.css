.printout { display: none; }

@media print {
  .printout { display: block; color: #000; font-size: 11pt; }
  h1 { margin-bottom: 0.3em; font-size: 22pt; }
  h2 { margin-top: 1.3em; padding-bottom: 0.2em; border-bottom: 2px solid; font-size: 14pt; }
  h2 + p { margin-block: 0.4em; }
  h2, h2 + p { break-after: avoid; }
  .exceptions { margin-bottom: 1em; }
  ul { margin: 0 0 1em; padding: 0; }

  li {
    display: flex;
    align-items: center;
    gap: 0.7em;
    margin: 0;
    padding: 0.4em 0;
    border-bottom: 1px solid #bbb;
    break-inside: avoid;
  }

  li span { flex: 1; text-align: right; }
  .to-switch-off li::before { content: ""; width: 1.1em; height: 1.1em; border: 1.5px solid; }
}
