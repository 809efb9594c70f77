.welcome {
  display: grid;
  grid-template-columns: repeat(auto-fit, minmax(min(20rem, 100%), 1fr));
  gap: 2rem 3rem;
  place-content: center;
  align-items: center;
  max-width: 62rem;
  min-height: 100dvh;
  margin-inline: auto;
  padding: 1.5rem;
}

h1 { font-size: clamp(2rem, 5vw, 3rem) }
p { font-size: 1.1rem }
.slipped { color: var(--slipped) }
.held { color: var(--held) }
line { stroke: currentColor; stroke-width: 3 }
circle, text { fill: currentColor }
text { dominant-baseline: central; font-weight: 700 }
.days-left { fill: var(--background); text-anchor: middle }
.weekday { fill: var(--muted-foreground); font-weight: 400; text-anchor: middle }
