<style>
@page { size: A4 landscape; margin: 10mm; }
body { margin: 0; color: black; background: white; }
.page { display: block; break-inside: avoid; break-after: page; }
.page { font-family: "DejaVu Sans Mono", Menlo, Consolas, "Liberation Mono", monospace; }
.page text { white-space: pre; font-variant-ligatures: none; }

/* A name that's written from right to left mustn't draw the height after it in. */
.name { unicode-bidi: isolate; }

.index { width: 100%; border-collapse: collapse; font: 9pt sans-serif; }
.index tr { break-inside: avoid; }
.index th, .index td { padding: 1pt 8pt; border-bottom: 0.3pt solid black; text-align: right; white-space: nowrap; }
.index tr > :last-child { width: 30%; text-align: left; }
.index tr > :first-child { padding-left: 0; text-align: left; white-space: pre-wrap; overflow-wrap: anywhere; }
.index .heading { padding-bottom: 6pt; border: none; font-size: 10pt; }
@media screen {
  body { width: 784pt; margin: 10mm auto; }
  .page { margin-bottom: 15mm; }
}
</style>
