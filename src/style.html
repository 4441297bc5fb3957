<style>
  body { margin: 0; font: 1rem/1.5 system-ui, sans-serif; color: #1c2430; background: #fbfaf7; }
  header { display: flex; flex-wrap: wrap; gap: 1.25rem; align-items: baseline; padding: .8rem 1.25rem; background: #1f3a5f; }
  header a { color: #fff; text-decoration: none; }
  header > a:first-child { margin-right: auto; font-weight: 700; }
  main { max-width: 52rem; margin: 0 auto; padding: .5rem 1.25rem 3rem; }
  h1 { font-size: 1.7rem; line-height: 1.2; overflow-wrap: anywhere; }
  h2 { margin-top: 2.25rem; font-size: 1.2rem; }
  h3 { margin: 2rem 0 .5rem; font-size: 1.05rem; }
  a { color: #1a5296; }
  table { width: 100%; border-collapse: collapse; }
  th, td { padding: .5rem .6rem; border-bottom: 1px solid #d9d5ca; text-align: left; vertical-align: top; }
  thead th { border-bottom: 2px solid #1f3a5f; font-size: .875rem; }
  tfoot th, tfoot td { border-top: 2px solid #1f3a5f; border-bottom: 0; font-weight: 700; }
  td:first-child { white-space: nowrap; }
  form { margin: 1rem 0 1.5rem; }
  .tools { display: flex; flex-wrap: wrap; gap: 1.25rem; margin: 1rem 0; padding: .6rem .9rem; background: #e8edf4; }
  .wide { overflow-x: auto; }
  .amount { text-align: right; white-space: nowrap; font-variant-numeric: tabular-nums; }
  .reason { min-width: 10rem; white-space: pre-line; overflow-wrap: anywhere; }
  .name { min-width: 10rem; overflow-wrap: anywhere; }
  .hint { color: #545c69; font-size: .9rem; font-weight: 400; }
  label { display: block; margin: 1rem 0; font-weight: 600; }
  input, textarea { display: block; box-sizing: border-box; width: 100%; max-width: 26rem; margin-top: .25rem; padding: .45rem; border: 1px solid #7c8494; border-radius: 4px; font: inherit; font-weight: 400; }
  button { padding: .5rem 1.1rem; border: 0; border-radius: 4px; background: #1f3a5f; color: #fff; font: inherit; cursor: pointer; }
  button.quiet { background: #e8edf4; color: #1f3a5f; }
  .alert { padding: .6rem .9rem; border-left: 4px solid #b3541e; background: #fdeee2; overflow-wrap: anywhere; }
  ul.alert { padding-left: 2rem; }
</style>
