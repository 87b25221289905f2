.welcome { display: grid; grid-template-columns: repeat(auto-fit, minmax(min(100%, 24rem), 1fr)); align-items: center; gap: 1rem 2.5rem }
h2 { font-size: clamp(1.6rem, 4vw, 2.5rem); line-height: 1.1; padding-bottom: 0.4rem }
p { font-size: 1.05rem }
