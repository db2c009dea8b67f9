<style>
  body { font: 1.1rem/1.6 Georgia, serif; max-width: 46rem; margin: 2rem auto; padding: 0 1rem; color: #222; }
  h2 { border-bottom: 1px solid #ccc; margin-top: 2.5rem; }
  a { color: #17527a; text-decoration: none; }
  sup, .note { color: #666; }
  .story { white-space: pre-wrap; }
  .contradiction { background: #fde0dd; }
  .doubt { background: #fff3c9; }
  :target { outline: 2px solid #17527a; }
  pre { font-size: 0.9rem; line-height: 1.2; overflow-x: auto; }
  table { border-collapse: collapse; font-size: 0.95rem; }
  th, td { text-align: left; vertical-align: top; padding: 0.2rem 1rem 0.2rem 0; }
</style>
