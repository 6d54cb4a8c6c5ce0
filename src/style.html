<style>
  body { font: 15px/1.5 system-ui, sans-serif; color: #1f2933; max-width: 60rem; margin: 0 auto; padding: 0 1rem 3rem; }
  header { padding: 0.8rem 0; border-bottom: 1px solid #cbd2d9; font-weight: 600; }
  h1, td { overflow-wrap: anywhere; }
  h2 { font-size: 1.15rem; margin-top: 2rem; }
  a { color: #0b5c94; }
  table { border-collapse: collapse; width: 100%; margin: 1rem 0; font-variant-numeric: tabular-nums; }
  th, td { text-align: left; padding: 0.35rem 0.6rem; border-bottom: 1px solid #e4e7eb; }
  th { color: #52606d; font-weight: 600; }
  input, button { font: inherit; padding: 0.3rem 0.5rem; }
  input[type=number] { width: 7.5rem; }
  .fields { display: flex; flex-wrap: wrap; gap: 0.8rem; align-items: end; }
  .fields label { display: flex; flex-direction: column; }
  .note { color: #52606d; }
  .verdict { padding: 0.7rem 1rem; border-left: 4px solid #7b8794; background: #f5f7fa; }
</style>
