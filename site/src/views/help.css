.help { display: grid; grid-template-columns: repeat(auto-fit, minmax(15rem, 1fr)); gap: 1rem 2.5rem; }
h3 { margin: 0 0 0.5rem; }
p { margin: 0 0 0.8rem; }
