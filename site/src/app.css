main {
  display: grid;
  grid-template-columns: minmax(0, 1fr);
  gap: 0.9rem;
  max-width: 82rem;
  margin-inline: auto;
  padding: 1rem clamp(0.6rem, 2vw, 1.5rem) 3rem;
}

header, hgroup { display: flex; flex-wrap: wrap; align-items: baseline; gap: 0.25rem 1rem }
header { align-items: center; justify-content: space-between }
h1 { font-size: 1.7rem }
.toolbar { display: flex }

.alert {
  display: block;
  margin: 0;
  padding-inline: 1.25rem;
  border: 1px solid var(--turmeric-deep);
  border-radius: 14px;
}

footer {
  display: grid;
  grid-template-columns: repeat(auto-fit, minmax(16rem, 1fr));
  gap: 0.75rem 2rem;
  padding: 0.5rem 1.25rem;
}

.overview { display: grid; grid-template-columns: minmax(0, 1fr); gap: 0.9rem }
.half { display: flex; flex-direction: column; gap: 0.9rem }

@media (width >= 68rem) {
  .overview { grid-template-columns: repeat(2, minmax(0, 1fr)) }
}
