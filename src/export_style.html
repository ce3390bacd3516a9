<style>
  body { font: 15px/1.5 system-ui, sans-serif; color: #1c2430; max-width: 42rem; margin: auto; padding: 0 1rem }
  section { padding: 2rem 0; overflow-wrap: anywhere }
  section + section { break-before: page }
  h1 { margin: 0 }
  header p { margin: 0; color: #566070 }
  .stamp { padding: .4rem .8rem; border: 2px solid; border-radius: 4px; font-weight: 600 }
  .approved { color: #17692f }
  .ready, .changed { color: #8a5a00 }
  .incomplete, .conflict { color: #b3261e }
  table { width: 100%; margin: 1.2rem 0; border-collapse: collapse }
  caption { text-align: left; font-weight: 600; border-bottom: 2px solid }
  td { padding: .2rem 0; border-bottom: 1px solid #d8dde4 }
  td + td { text-align: right; font-variant-numeric: tabular-nums }
  tr:last-child { font-weight: 600 }
</style>
