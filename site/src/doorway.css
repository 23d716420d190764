.doorway {
  display: grid;
  grid-template: 1fr auto / minmax(0, 1fr);
  min-height: 100dvh;
  background: var(--woven) top / 100% 8px no-repeat;
}

main {
  display: grid;
  grid-template-columns: repeat(auto-fit, minmax(min(100%, 21rem), 1fr));
  gap: 2rem 3rem;
  place-content: center;
  align-items: center;
  width: min(100%, 60rem);
  margin-inline: auto;
  padding: 2.5rem 1.25rem 1rem;
}

h1 { font-size: clamp(2.1rem, 5vw, 3.4rem); line-height: 1.05 }
p { color: var(--muted-foreground); font-size: 1.15rem }
svg { display: block; width: 100%; height: max(9rem, 18.3vw) }
